type de89
backspace
paste 9 3704 0044 0532 0130
paste 9 3704
home
delete 2
type rf
