module fieldaudit

go 1.24
