package zones

type Zone struct{ Standard int }
