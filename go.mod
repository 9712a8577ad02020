module habits

go 1.23
