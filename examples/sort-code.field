# A payee's sort code and account number.
label Account

mask 99-99-99 99999999
