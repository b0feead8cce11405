package stamps

type Word string
