# White goes down twice, from one screen.
stations: 7
dryers: 1
inks: white base, red, gold, navy, black
coats: 2 of white base
flash: white base
order: white base < red, gold, navy < black
