# By the Last Doorstep

A game of steering a rumor from door to door, for the terminal.
