# survey

Finds which river gauge downloads are contained in others or continue them, and picks a small set that holds every reading.
