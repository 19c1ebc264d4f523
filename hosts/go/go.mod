module milkround

go 1.22
