module islands/ferry

go 1.25
