# A tiger on dark shirts.
stations: 8
dryers: 2
inks: white base, red, gold, navy, black
flash: white base, gold
order: white base < red, gold, navy < black
