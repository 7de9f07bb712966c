// Writes sheets as a PDF, with a page for the front of each sheet and then one for its back, if
// backs are printed.
import ./artwork { Artwork, Side }
import ./content { Color }
import ./font { Weight }
import ./geometry { Rect, micrometers_per_mm }
import ./layout { outline_width }
import ./paper { Flip, Sides }
import ./sheets { Place, Setup, Sheet }
import ./template { CardSize }

// The objects that others refer to before they're written.
const catalog = 1
const page_tree = 2

// `offsets` has the position of each object, from number 1 on.
type Document { bytes: List<u8>, offsets: List<Int> }

// All that goes into a PDF. `artworks` has the artwork of each card that's on the sheets.
pub data Job { setup: Setup, sides: Sides, sheets: List<Sheet>, artworks: Map<Size, Artwork> }

// Without backs, a printer that's set to use both sides would put one page's faces behind
// another's.
table duplex(sides: Sides, flip: Flip) -> Str {
  :faces_only      | _           => "Simplex"
  :faces_and_backs | :long_edge  => "DuplexFlipLongEdge"
  :faces_and_backs | :short_edge => "DuplexFlipShortEdge"
}

pub fn write(job: Job) -> List<u8> {
  Job { setup, sides, sheets, artworks } = job

  // The second line tells other programs that the file isn't text.
  var document = Document { bytes: concat(["%PDF-1.7\n%âãÏÓ\n"]), offsets: [0, 0] }

  // Each side of a card is drawn once, as a form, and then placed for each copy.
  fonts =
    Weight.all.map(weight => "/{weight.name} {document.add_font(weight, artworks)} 0 R").join(" ")
  var faces = Map<Size, Int>(), backs = Map<Size, Int>()
  for card, artwork in artworks {
    faces[card] = document.add_form(artwork.face, artwork.size, fonts)
    if sides.has_backs() {
      backs[card] = document.add_form(artwork.back, artwork.size, fonts)
    }
  }

  var pages = List<Int>()
  for sheet in sheets {
    pages.push(document.add_page(sheet.front, faces, setup, has_cut_lines: true))
    if sides.has_backs() {
      pages.push(document.add_page(sheet.back, backs, setup, has_cut_lines: false))
    }
  }

  kids = pages.map(page => "{page} 0 R").join(" ")
  document.put(page_tree, "<< /Type /Pages /Count {pages.size} /Kids [{kids}] >>")
  preferences = "<< /PrintScaling /None /Duplex /{duplex(sides, setup.flip)} >>"
  document.put(
    catalog,
    "<< /Type /Catalog /Pages {page_tree} 0 R /ViewerPreferences {preferences} >>",
  )
  document.finish()
}

// PDF measures in points, and upward from the bottom left corner.
fn points(micrometers: Int) -> Text { (F64(micrometers) * 72.0 / 25_400.0).to_fixed(3) }

fn stroke(rect: Rect, page_height: Int) -> Text {
  corner = "{points(rect.left)} {points(page_height - rect.bottom)}"
  "{corner} {points(rect.width())} {points(rect.height())} re S\n"
}

// Cut lines are only on the front, so that a printer that's a little off doesn't mark the backs.
fn Document.add_page(
  edit self,
  places: [Place],
  forms: Map<Size, Int>,
  setup: Setup,
  has_cut_lines: Bool,
) -> Int {
  height = setup.paper.height
  var commands = "", used = List<Int>()
  for place in places {
    form = forms.get(place.card) else panic("each card on the sheets has its artwork")
    used.push_unique(form)
    matrix = if place.is_upside_down {
      "-1 0 0 -1 {points(place.rect.right)} {points(height - place.rect.top)}"
    } else {
      "1 0 0 1 {points(place.rect.left)} {points(height - place.rect.bottom)}"
    }

    commands.add("q {matrix} cm /X{form} Do Q\n")
  }

  if has_cut_lines {
    commands.add("0.6 G 0.25 w\n")
    for place in places { commands.add(stroke(place.rect, height)) }
  }

  contents = @add_stream("", commands)
  names = used.map(form => "/X{form} {form} 0 R").join(" ")
  @add("""
    << /Type /Page /Parent {page_tree} 0 R /Contents {contents} 0 R
    /MediaBox [0 0 {points(setup.paper.width)} {points(height)}]
    /Resources << /XObject << {names} >> >> >>
    """)
}

// Each glyph is placed by itself, so that no viewer's idea of spacing can move it.
fn Document.add_form(edit self, side: Side, size: CardSize, fonts: Str) -> Int {
  (width, height) = (size.width * micrometers_per_mm, size.height * micrometers_per_mm)
  var commands = "0 G {points(outline_width)} w\n"
  for outline in side.outlines {
    commands.add(stroke(outline.inset(outline_width / 2), height))
  }

  commands.add("BT\n")
  var pen: (Weight, Int, Color)? = none
  for stamp in side.stamps {
    if pen != (stamp.weight, stamp.em, stamp.color) {
      pen = (stamp.weight, stamp.em, stamp.color)
      commands.add("/{stamp.weight.name} {points(stamp.em)} Tf {fill_color(stamp.color)}\n")
    }

    commands.add(
      "1 0 0 1 {points(stamp.x)} {points(height - stamp.y)} Tm <{stamp.glyph_id.hex(4)}> Tj\n"
    )
  }

  commands.add("ET\n")
  bounds = "/BBox [0 0 {points(width)} {points(height)}]"
  @add_stream(
    "/Type /XObject /Subtype /Form {bounds} /Resources << /Font << {fonts} >> >>",
    commands,
  )
}

// Black is given as gray, so that a color printer uses only its black ink for it.
fn fill_color(color: Color) -> Text {
  if color is :black { return "0 g" }
  (red, green, blue) = color.rgb
  [red, green, blue].map(level => (F64(level) / 255.0).to_fixed(3)).join(" ") + " rg"
}

fn Document.add_font(edit self, weight: Weight, artworks: Map<Size, Artwork>) -> Int {
  var glyph_ids = Set<u16>()
  for _, artwork in artworks {
    for stamp in artwork.face.stamps + artwork.back.stamps {
      if stamp.weight == weight { glyph_ids.add(stamp.glyph_id) }
    }
  }

  name = font.postscript_name(weight)
  widths = glyph_ids.keys().sorted().map(id => "{id} [{thousandths(weight.advance(id))}]").join(" ")
  bounds = weight.bounds().map(edge => "{thousandths(edge)}").join(" ")
  file = @add_stream("/Length1 {weight.file().size}", weight.file())
  descriptor = @add("""
    << /Type /FontDescriptor /FontName /{name} /Flags 4 /FontBBox [{bounds}] /ItalicAngle 0
    /Ascent {thousandths(font.ascent)} /Descent {thousandths(-font.descent)} /CapHeight 729
    /StemV 80 /FontFile2 {file} 0 R >>
    """)
  glyphs = @add("""
    << /Type /Font /Subtype /CIDFontType2 /BaseFont /{name} /FontDescriptor {descriptor} 0 R
    /CIDSystemInfo << /Registry (Adobe) /Ordering (Identity) /Supplement 0 >>
    /CIDToGIDMap /Identity /W [{widths}] >>
    """)
  @add("""
    << /Type /Font /Subtype /Type0 /BaseFont /{name} /Encoding /Identity-H
    /DescendantFonts [{glyphs} 0 R] >>
    """)
}

fn thousandths(font_units: Int) -> Int { font_units * 1000 / font.units_per_em }

fn Document.put(edit self, number: Int, body: [u8]) {
  @offsets[number - 1] = @bytes.size
  @bytes.append(concat(["{number} 0 obj\n", body, "\nendobj\n"]))
}

// Returns the new object's number.
fn Document.add(edit self, body: [u8]) -> Int {
  @offsets.push(0)
  @put(@offsets.size, body)
  @offsets.size
}

fn Document.add_stream(edit self, entries: Str, data: [u8]) -> Int {
  @add(concat(["<< /Length {data.size} {entries} >>\nstream\n", data, "\nendstream"]))
}

fn Document.finish(take self) -> List<u8> {
  var bytes = take @bytes
  (start, size) = (bytes.size, @offsets.size + 1)
  bytes.extend("xref\n0 {size}\n0000000000 65535 f \n")
  for offset in @offsets { bytes.extend("{offset.zero_pad(10)} 00000 n \n") }
  bytes.extend("trailer\n<< /Size {size} /Root {catalog} 0 R >>\nstartxref\n{start}\n%%EOF\n")
  bytes
}
