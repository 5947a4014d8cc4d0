// How wide a line of text is in an SVG picture. The reader's font can't be known, so this goes by
// DejaVu Serif, which is a wide one.
import unicode

// Widths are in these parts of the font's size.
const em = 2048

// No character of that font is wider.
const widest = 3551

// Returns the pixels that it takes. A run of spaces is drawn as one.
pub fn text_width(text: Str, font_size: Int) -> Int {
  drawn = text.words().list().join(" ")
  (font_size * drawn.char_list().sum(char => char_width(char))).ceil_div(em)
}

fn char_width(char: Char) -> Int {
  if unicode.category(char) is :nonspacing_mark | :format { return 0 }

  code = Int(char)
  match char {
    ' '..='~' => ascii[code - 0x20]
    '\u{a0}'..='\u{17f}' => latin[code - 0xa0]
    '\u{386}'..='\u{3ce}' => greek[code - 0x386]
    '\u{400}'..='\u{45f}' => cyrillic[code - 0x400]
    '\u{2010}'..='\u{2026}' => punctuation[code - 0x2010]
    else => if unicode.is_letter(char) and unicode.char_width(char) == 2 { em } else { widest }
  }
}

const ascii: [Int] = [
  651, 823, 942, 1716, 1303, 1946, 1823, 563, 799, 799, 1024, 1716, 651, 692, 651, 690, 1303, 1303,
  1303, 1303, 1303, 1303, 1303, 1303, 1303, 1303, 690, 690, 1716, 1716, 1716, 1098, 2048, 1479,
  1505, 1567, 1642, 1495, 1421, 1636, 1786, 809, 821, 1530, 1360, 2097, 1792, 1679, 1378, 1679,
  1542, 1403, 1366, 1726, 1479, 2105, 1458, 1352, 1423, 799, 690, 799, 1716, 1024, 1024, 1221, 1311,
  1147, 1311, 1212, 758, 1311, 1319, 655, 635, 1241, 655, 1942, 1319, 1233, 1311, 1311, 979, 1051,
  823, 1319, 1157, 1753, 1155, 1157, 1079, 1303, 690, 1303, 1716,
]

const latin: [Int] = [
  651, 823, 1303, 1303, 1303, 1303, 690, 1024, 1024, 2048, 973, 1253, 1716, 692, 2048, 1024, 1024,
  1716, 821, 821, 1024, 1331, 1303, 651, 1024, 821, 963, 1253, 1985, 1985, 1985, 1098, 1479, 1479,
  1479, 1479, 1479, 1479, 2050, 1567, 1495, 1495, 1495, 1495, 809, 809, 809, 809, 1653, 1792, 1679,
  1679, 1679, 1679, 1679, 1716, 1679, 1726, 1726, 1726, 1726, 1352, 1384, 1368, 1221, 1221, 1221,
  1221, 1221, 1221, 1925, 1147, 1212, 1212, 1212, 1212, 655, 655, 655, 655, 1233, 1319, 1233, 1233,
  1233, 1233, 1233, 1716, 1233, 1319, 1319, 1319, 1319, 1157, 1311, 1157, 1479, 1221, 1479, 1221,
  1479, 1221, 1567, 1147, 1567, 1147, 1567, 1147, 1567, 1147, 1642, 1311, 1653, 1311, 1495, 1212,
  1495, 1212, 1495, 1212, 1495, 1212, 1495, 1212, 1636, 1311, 1636, 1311, 1636, 1311, 1636, 1311,
  1786, 1319, 1786, 1319, 809, 655, 809, 655, 809, 655, 809, 655, 809, 655, 1641, 1092, 821, 635,
  1530, 1241, 1241, 1360, 655, 1360, 655, 1360, 655, 1360, 655, 1370, 664, 1792, 1319, 1792, 1319,
  1792, 1319, 1774, 1726, 1319, 1679, 1233, 1679, 1233, 1679, 1233, 2329, 2025, 1542, 979, 1542,
  979, 1542, 979, 1403, 1051, 1403, 1051, 1403, 1051, 1403, 1051, 1366, 823, 1366, 823, 1366, 823,
  1726, 1319, 1726, 1319, 1726, 1319, 1726, 1319, 1726, 1319, 1726, 1319, 2105, 1753, 1352, 1157,
  1352, 1423, 1079, 1423, 1079, 1423, 1079, 758,
]

const greek: [Int] = [
  1479, 651, 1843, 2128, 1151, 3551, 1711, 3551, 1838, 1746, 803, 1479, 1505, 1421, 1479, 1495,
  1423, 1786, 1679, 809, 1530, 1479, 2097, 1792, 1441, 1679, 1786, 1378, 3551, 1448, 1366, 1352,
  1679, 1458, 1796, 1698, 809, 1352, 1383, 1061, 1227, 803, 1245, 1383, 1184, 1224, 1233, 1061,
  1110, 1227, 1233, 803, 1280, 1298, 1331, 1245, 1128, 1233, 1346, 1204, 1147, 1398, 1133, 1245,
  1434, 1241, 1606, 1670, 803, 1245, 1233, 1245, 1670,
]

const cyrillic: [Int] = [
  1495, 1495, 1636, 1356, 1567, 1403, 809, 809, 821, 2221, 2290, 1786, 1585, 1786, 1480, 1786, 1551,
  1505, 1505, 1356, 1665, 1495, 2301, 1276, 1786, 1786, 1585, 1709, 2097, 1786, 1679, 1786, 1378,
  1567, 1366, 1480, 1700, 1458, 1786, 1583, 2337, 2337, 1627, 2015, 1380, 1567, 2444, 1654, 1221,
  1233, 1153, 1073, 1261, 1212, 1884, 1117, 1365, 1365, 1280, 1301, 1593, 1365, 1233, 1365, 1311,
  1147, 1133, 1205, 1603, 1155, 1317, 1354, 1904, 1904, 1303, 1630, 1115, 1147, 1783, 1292, 1212,
  1212, 1277, 1073, 1147, 1051, 655, 655, 635, 1727, 1762, 1319, 1280, 1365, 1205, 1344,
]

const punctuation: [Int] = [
  692, 692, 1303, 1024, 2048, 2048, 1024, 1024, 651, 651, 651, 651, 1047, 1047, 1061, 1047, 1024,
  1024, 1208, 1208, 684, 1366, 2048,
]

test "no character is wider than the widest" {
  for code in 0..0x3000 {
    expect 0 <= char_width(Char.of(u32(code)) else panic("it's a character")) <= widest
  }
}
