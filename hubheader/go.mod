module hubheader

go 1.16
