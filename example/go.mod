module acme/line

go 1.23
