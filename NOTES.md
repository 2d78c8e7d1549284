# Notes

## Open questions
- **Which shoot wins when several are complete?** The spec doesn't say. Today it's the one that the
  rights table lists first for that product, so sorting the table can change the choice.
- **Is the last day of a right included?** Today it is.

## Rules that must always hold
1. A picture is copied into a market only when the product has launched there and the picture's
   rights cover that market on that day.
2. An expired picture is removed, whatever it's called and wherever it is in the market's folder,
   even if its replacement can't be copied.
3. A product's set never mixes views from different shoots, not even after a crash.
4. After a run, a product has a complete set if any shoot can supply one, and otherwise none.
5. A file that isn't a copy of a master picture is never destroyed, and the master folder is never
   changed.
6. The calendar shows every change and every day without pictures that the runs will bring.
