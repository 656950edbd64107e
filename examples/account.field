# A payee's account: an IBAN from one of these countries. Every mask has a prefix, so that the digits
# of another country's IBAN have nowhere to go. Sort codes have a field of their own.
label IBAN
label Account

mask AA99 9999 9999 9999 9999 99  when DE
check iban

mask AA99 AAAA 9999 9999 9999 99  when GB IE
check iban

# The Norwegian account number inside has a check digit of its own.
mask AA99 9999 9999 999           when NO
check iban
check weights 5 4 3 2 7 6 5 4 3 2 1 mod 11 from 5
