# Notes

## Rules that must always hold
1. Running it twice never adds a second conversion.
2. Every result lies within the precision that my digits implied.
3. Both ends of a range come out in the same unit, and in the order that I wrote them.
4. A word that may be ordinary prose, such as "in", is left alone without supporting context.
5. A change of temperature is never converted as if it were a temperature, nor the reverse.
6. The rest of my text stays as I wrote it.
