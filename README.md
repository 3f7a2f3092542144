# hanparts
Finds a Chinese character from the pieces that a student recognizes in it.
