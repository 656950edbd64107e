# A payment reference.
mask AA99 9999 9999[ 9999]
mask AA-999999[/XX]  when RF QR
