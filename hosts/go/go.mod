module nestform

go 1.24
