import ../share/plan { District, Theme }
import ./test_helpers/scaled_city { clinics, unpaved }

fn draft() -> Plan {
  var made = Plan {
    themes: ["Paving", "Health", "Housing"].map(name => Theme {
      id: name.lower_ascii(),
      name: names.read(name) else never,
      pot: 1,
    }),
    districts: [
      District { id: "centro", name: "Centro", residents: 60_000 },
      District { id: "gloria", name: "Glória", residents: 25_000 },
      District { id: "ilhas", name: "Ilhas", residents: 9_000 },
    ],
  }

  made.set_scale("paving", unpaved)
  made.set_scale("health", clinics)
  made
}

// The file's rows, or else its faults.
fn outcome(file: [u8]) -> List<Text> {
  rows = read(file, draft()) catch Faults(faults) {
    return faults.listed.map(it => "{it.row else 0} {it.column else "-"} {it.problem.name}")
  }

  rows.map(
    row => "{row.name} {row.residents}{row.figures.map((id, figure) => " {id}={figure}").join("")}"
  )
}

test "a file is read in UTF-8, with or without its mark, and in Windows-1252" {
  text = "Região;Moradores;health;Paving\r\nGLÓRIA;45.000;;24,99\r\nSé;1.500;;50\r\n;;;\r\nIlhas;;0,51;\r\n"
  var latin = List<u8>()
  for character in text.chars { latin.push(u8(Int(character))) }
  expect outcome(each(concat([text]), concat(["\u{feff}", text]), latin))
    == ["Glória 45000 paving=24.99", "Sé 1500 paving=50.00", "Ilhas 9000 health=0.51"]
}

test "spaces around cells, empty rows and the way that lines end make no difference" {
  end = each("\n", "\r\n", "\r")
  lines: [Str] = [
    " ; ",
    " REGIÃO ; moradores\u{a0}; \"Paving\" ",
    "",
    ";;;;;;",
    `  "Vila  ""A""; B" ; 12 ; "0" `,
    `Vila "C";1;`,
  ]
  expect outcome(lines.join(end)) == [`Vila "A"; B 12 paving=0.00`, `Vila "C" 1`]
  expect outcome("Região;Moradores").is_empty()
}

test "every fault is listed, with its row and its column" {
  expect outcome(
    "Região;Moradores;Paving\nCentro;61.000;12.5\nIlhas;0;0.500\ncentro;;30\nNorte;;10"
  )
    == [
      "2 Paving bad_figure", "3 Moradores bad_residents", "3 Paving bad_figure",
      "4 Região repeated_district", "5 Moradores needs_residents",
    ]
}

test "a bad name, a row of the wrong length and a broken quotation are faults" {
  lines: [Str] = [
    "Região;Moradores",
    "",
    ";5",
    "\u{200b};",
    "a".repeat(61) + ";5",
    "\"Vila\nNova\";x",
    "vila  nova;",
    "Sul",
    "Sul;1;",
    "",
    "\"Leste;1",
    "Oeste;1",
  ]
  expect outcome(lines.join("\n")) == [
    "3 Região bad_name", "4 Região bad_name", "5 Região bad_name", "6 Moradores bad_residents",
    "7 Região repeated_district", "8 - wrong_length", "9 - wrong_length", "11 - bad_quotes",
  ]
}

test "the header has Região and Moradores, and then each theme with a scale at most once" {
  for header in [
    "", "Região", "Moradores;Região", "Regiao;Moradores", "Região;Paving", "Região,Moradores",
  ] {
    expect outcome(header) == ["1 - wrong_header"]
  }

  expect outcome("Região;Moradores;Housing;Paving;PAVING;;Moradores;Parks\nSul;;1;1;1;;;") == [
    "1 Housing unknown_column", "1 PAVING repeated_column", "1 6 unknown_column",
    "1 Moradores unknown_column", "1 Parks unknown_column", "2 Moradores needs_residents",
  ]
}

fn zones(count: Int, residents: Str) -> Text {
  "Região;Moradores\n" + List.filled_by(count, i => "Zona {i};{residents}\n;\n").join("")
}

test "a file has at most 500 districts and 1 MB, and at most 20 faults are listed" {
  expect outcome(zones(500, "1")).size == 500
  expect outcome(zones(501, "1")) == ["0 - too_many_districts"]
  expect outcome(zones(501, "x")) == List.filled_by(20, i => "{2 + 2 * i} Moradores bad_residents")

  full = zones(1, "1") + " ".repeat(1_000_000 - zones(1, "1").size)
  expect outcome(full) == ["Zona 0 1"] and outcome(full + " ") == ["0 - too_large"]
}

test "whatever follows a header is read or refused, with no panic" (rest: List<u8>) {
  expect outcome(concat(["Regi", [0xe3], "o;Moradores;Paving\n", rest])).size <= 500
}

// These are the characters that quoting, and guarding against formulas, have to look at.
type Tricky = Int where 0 <= it < 16
type Spelling = List<Tricky> where 1 <= it.size <= 6

test "a file that's downloaded reads back the same, whatever its names" (
  spelling: Spelling,
  figure: Figure,
) {
  pieces: [Str] = [
    "=", "+", "-", "@", "'", "\"", ";", ",", " ", ".", "0", "7", "E", "ã", "true", "Moradores",
  ]
  name = names.read(spelling.map(i => pieces[i]).join("")) else return
  var made = draft()
  made.themes[0].name = name
  made.districts[0].name = name
  made.districts[0].figures["paving"] = figure
  expect read(figure_sheet.write(made), made)
    == made.districts.map(it => Row { name: it.name, residents: it.residents, figures: it.figures })
}
