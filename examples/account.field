# A payee's account: an IBAN from one of these countries, or a sort code and an account number.
mask AA99 9999 9999 9999 9999 99  when DE
mask AA99 AAAA 9999 9999 9999 99  when GB IE
mask AA99 9999 9999 999           when NO
mask 99-99-99 9999999[9]
