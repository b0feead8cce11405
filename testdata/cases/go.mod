module cases // Each package is for one group of tests.

go 1.24

require (
	cases/nested v1.0.0
	example.com/zones v1.0.0
)
