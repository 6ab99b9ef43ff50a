module islands/ferry

go 1.24
