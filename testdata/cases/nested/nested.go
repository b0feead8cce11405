package nested

type T struct{ Unreleased int }
