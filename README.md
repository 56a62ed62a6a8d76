# Pipe Wall Scan Mosaic

`mosaic` joins binary thickness scans of a pipe into one map that wraps around it.

## Scan files
Positions are whole millimeters. *Along* runs downstream from the crew's datum. *Around* runs
clockwise from the top of the pipe, looking downstream. A scan is a number of lines, each with the
same number of samples, and every line is swept in the same direction. Numbers are little-endian.

| Offset | Type | Field |
|-|-|-|
| 0 | 4 bytes | `PWS1` |
| 4 | u16 | circumference |
| 6 | i32 | origin along |
| 10 | u16 | origin around, less than the circumference |
| 12 | u8, u16, u16 | the samples in a line: direction, spacing, count |
| 17 | u8, u16, u16 | the lines: direction, spacing, count |
| 22 | u16 each | the readings, one line after another |
| end | u32 | CRC-32 of all the bytes before it, as in gzip |

- A direction is 0 for downstream, 1 for upstream, 2 for clockwise or 3 for counterclockwise. One of
  the two runs along the pipe, and the other around it.
- Spacings and counts are at least 1. The spacing around is at most the circumference.
- A reading below 0xFF00 is a thickness in hundredths of a millimeter. 0xFFFF means no coupling,
  0xFFFE no echo and 0xFFFD probe lifted. A file with any other code is refused.
