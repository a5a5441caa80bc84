# cardhands

Numbers card hands densely, and gives one number to hands that differ only by swapped suits.
