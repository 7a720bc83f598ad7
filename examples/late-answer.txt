# The phone is offline, so its wrong answer reaches the laptop after a later right one.
devices phone laptop
offline phone

answer laptop right gato
wait 1d
answer phone wrong gato
wait 1d
answer laptop right gato
show
