// Makes each tap work the button that it began on.
