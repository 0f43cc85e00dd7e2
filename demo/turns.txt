# The child opens the book, and a thumb covers the sensor for a moment.
0     turn 1 flicker 60
900   sensor 1 off
920   sensor 1 on

# She switches in the middle of the second sentence.
2750  language Yoruba

# She flips past two pages, hears the last one and shuts the book.
5200  turn 2 flicker 40
5500  turn 3 flicker 40
5700  turn 4 flicker 80
8000  close
