module example.gov/portal

go 1.24
