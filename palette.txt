# A mark is one color and one symbol, such as red-circle. Put the plainest first: every color is
# tried with the first symbol before any is tried with the second.
colors red blue green yellow black white orange purple brown pink
symbols circle cross bar triangle square star arrow moon heart diamond
symbols plus ring wave flag leaf fish sun drop key cup ladder umbrella eye trident

# Each line lists colors, symbols or whole marks that could be taken for each other at a glance.
alike red orange
alike red pink
alike blue purple
alike black brown
alike circle ring sun
alike cross plus
alike square diamond
alike leaf drop
alike arrow trident
alike yellow-star white-sun
