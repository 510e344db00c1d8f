# steady
Smooths the positions from a stylus, a touch screen or a hand controller, in any number of dimensions.
