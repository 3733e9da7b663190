module mailclean

go 1.22
