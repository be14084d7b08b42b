# Notes

## Open questions

- The spec doesn't give the export's format. It's taken to be JSON that lists each cell's address or
  span, its displayed text and its borders.
- The spec doesn't say what a database row is. Tables differ in their columns, so a row is one
  value with its headings, and it names the shipment that it belongs to.

## Rules that always hold

1. Every cell with something in it is accounted for exactly once: as data, a heading, a total, a
   note or unplaced.
2. A subtotal that was recognized never comes out as a shipment.
3. When a total doesn't match its rows, I'm told which cells were added and the exact difference.
4. A blank never turns into a zero, or into the value above it.
5. Every value comes out under the headings that are printed over it, with the address of its cell.
6. A number is never changed: full-width digits are read as the same digits, and nothing is rounded.
