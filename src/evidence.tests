import test_tabs { BrowserTab, css }
import server/scenarios { anonymous, becomes_true, stored_rows }
import ./main { play }
import ./support/accounts { Actor }
import ./support/cases { Case, about_bea, about_nobody }
import ./support/samples { accept, attaching, naming, reject }

fn choose_file(tab: BrowserTab, name: Str, content_type: Str, bytes: [u8]) {
  tab.add_file(name, content_type, bytes)
  tab.type(css("input[type=file]"), name)
}

test "a member adds evidence, which only those who can open the complaint can fetch"
    with scenarios, test_tabs {
  play(() => {
    (cast, shed) = about_bea()
    cast.mia.client.send(attaching(Case(cast.mia, naming([])).id, "%PDF-1.4 another"))
    mia = shed.open_as(cast.mia)
    choose_file(mia, "tools.pdf", "application/pdf", "%PDF-1.4 a spade")
    hal = shed.open_as(cast.hal)
    expect hal.texts(css(".exhibit a")) == ["tools.pdf"]
    address: Text = "/evidence/{shed.id}/1"
    expect hal.attribute("tools.pdf", "href") == address
    expect cast.hal.client.get(address).contains("a spade")
    for outsider in [cast.bea, Actor("Bo", :member)] {
      expect outsider.client.get(address).status() == 404
      expect outsider.client.send(Server.evidence.list(shed.id)) fails e and e.kind is :not_found
    }

    expect anonymous().get(address).status() == 401
  })
}

test "evidence has to be a picture or a PDF, from the member, before it closes" with scenarios {
  play(() => {
    (cast, shed) = about_bea()
    adding = attaching(shed.id, "%PDF-1.4")
    expect cast.mia.client.send(attaching(shed.id, "<script>")) fails e
      and e.message == "Choose a picture or a PDF."
    expect cast.hal.client.send(adding) fails e and e.kind is :forbidden
    for _ in 0..20 { cast.mia.client.send(adding) }
    expect cast.mia.client.send(adding) fails e and e.message.contains("up to 20 files")
    shed.hear(cast.hal, [1, 2, 3].map(reject))
    shed.answer([1, 2, 3].map(accept))
    expect cast.mia.client.send(adding) fails e and e.message.contains("is closed")
  })
}

test "a PDF of just 10 MB is taken, but not one a byte longer, or a HEIC that's called a JPEG"
    with scenarios, test_tabs {
  set_time_limit(5m)
  play(() => {
    (cast, tap) = about_nobody()
    var largest = sample(:pdf)
    largest.grow_by(10_000_000 - largest.size, ' ')
    mia = tap.open_as(cast.mia)
    choose_file(mia, "largest.pdf", "application/pdf", largest)
    expect becomes_true(1m, () => mia.count(css(".exhibit")) == 1)
    is_whole = download(cast.hal, tap.id, 1) == ("largest.pdf", largest)
    expect is_whole

    choose_file(mia, "big.pdf", "application/pdf", concat([largest, " "]))
    expect mia.screen().contains("big.pdf is too large. A file can be up to 10 MB.")
    choose_file(mia, "gate.jpg", "image/jpeg", concat([
      [0, 0, 0, 24],
      "ftypheic",
      [0, 0, 0, 0],
      "mif1heic",
    ]))
    expect mia.screen().contains("Choose a picture or a PDF.")
    expect tap.open_as(cast.hal).texts(css(".exhibit a")) == ["largest.pdf"]
  })
}

test "an outsider's upload is refused just as if there were no such complaint" with scenarios {
  play(() => {
    (cast, shed) = about_bea()
    (outsider, bytes) = (each(cast.bea, Actor("Bo", :member)), each("%PDF-1.4", "<script>"))
    for id in [shed.id, "ZZZZ-ZZZZ"] {
      expect outsider.client.send(attaching(id, bytes)) fails e
        and e.kind is :not_found
        and e.message == "There's no complaint here that you can open."
    }
  })
}

test "a browser doesn't cache a PDF, since its reader may be named later" with scenarios {
  play(() => {
    (cast, shed) = about_bea()
    cast.mia.client.send(attaching(shed.id, "%PDF-1.4"))
    expect cast.hal.client.get("/evidence/{shed.id}/1").header("cache-control")
      == "private, no-store"
  })
}

// ## Names

type Format = pdf | png | jpeg | gif | webp

fn sample(format: Format) -> List<u8> {
  match format {
    :pdf => concat(["%PDF-1.4\r\necho hello\r\n"])
    :png => concat([[0x89], "PNG\r\n\u{1a}\n and more"])
    :jpeg => concat([[0xff, 0xd8, 0xff, 0xe0], " and more"])
    :gif => concat(["GIF89a and more"])
    :webp => concat(["RIFF1234WEBPVP8 and more"])
  }
}

// Returns the name that a browser would save a file under, and its bytes.
fn download(reader: Actor, id: Str, number: Int) -> (Text, List<u8>) {
  reply = reader.client.get("/evidence/{id}/{number}")
  disposition = reply.header("content-disposition")
  encoded = disposition.cut_text("filename*=UTF-8''").1 else panic("it has no name")
  (encoded.percent_decode() else panic("its name isn't UTF-8"), reply.bytes())
}

test "a file is listed and downloaded under a name that ends as its real kind does"
    with scenarios, test_tabs {
  play(() => {
    (cast, shed) = about_bea()
    files: List<(Format, Text, Text)> = [
      (:pdf, "receipt.pdf.bat", "receipt.pdf.bat.pdf"),
      (:pdf, "receipt.html", "receipt.html.pdf"),
      (:pdf, "receipt", "receipt.pdf"),
      (:pdf, "Scan.PDF", "Scan.PDF"),
      (:pdf, "receipt\u{202e}fdp.bat", "receiptfdp.bat.pdf"),
      (:pdf, "r".repeat(251) + ".bat", "r".repeat(251) + ".bat.pdf"),
      (:pdf, "קבלה\u{200f}.p\u{2066}df", "קבלה.pdf"),
      (:pdf, ".pdf", "file.pdf"),
      (:pdf, "\u{202e}", "file.pdf"),
      (:pdf, ". .", "file. ..pdf"),
      (:pdf, ".bat", ".bat.pdf"),
      (:png, "photo.pdf", "photo.pdf.png"),
      (:jpeg, "gate.jpeg", "gate.jpeg"),
      (:jpeg, "gate.jfif", "gate.jfif.jpg"),
      (:gif, "gategif", "gategif.gif"),
      (:webp, "gate.webp ", "gate.webp .webp"),
    ]

    for (format, sent, _) in files {
      cast.mia.client.send(attaching(shed.id, sample(format), sent))
    }

    expect shed.open_as(cast.hal).texts(css(".exhibit a")) == files.map(it => it.2)
    for i, (format, _, shown) in files {
      expect download(cast.hal, shed.id, i + 1) == (shown, sample(format))
    }

    // The record has the name that was sent, so a file from an earlier release is no different.
    expect stored_rows("exhibits").count(it => it.value.contains(`"receipt.html"`)) == 1
  })
}
