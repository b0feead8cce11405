module cases // Each package is for one group of tests.

go 1.24
