package syntax

type T struct {
