import test_tabs { css }
import server/scenarios { anonymous }
import ./cast { Actor, Cast, naming }
import ./complaint { accept, reject }
import ./filing
import ./main { play }

pub fn attaching(id: Str, text: Str) -> calls.ExportCall<()> {
  file = calls.Upload<10_000_000> {
    client_file_name: "receipt.pdf",
    client_content_type: "application/pdf",
    bytes: text.bytes,
  }

  Server.evidence.add(id, file)
}

test "a member adds evidence, which only those who can open the complaint can fetch"
    with scenarios, test_tabs {
  play(() => {
    cast = Cast()
    cast.ann.client.send(
      attaching(cast.ann.client.send(Server.filing.file(naming([]))), "%PDF-1.4 another")
    )
    ann = cast.open_as(cast.ann)
    ann.add_file("tools.pdf", "application/pdf", "%PDF-1.4 a spade")
    ann.type(css("input[type=file]"), "tools.pdf")
    hal = cast.open_as(cast.hal)
    expect hal.texts(css(".exhibit a")) == ["tools.pdf"]
    address: Text = "/evidence/{cast.id}/1"
    expect hal.attribute("tools.pdf", "href") == address
    expect cast.hal.client.get(address).contains("a spade")
    for outsider in [cast.sam, Actor("bo", :member)] {
      expect outsider.client.get(address).status() == 404
      expect outsider.client.send(Server.evidence.list(cast.id)) fails e and e.kind is :not_found
    }

    expect anonymous().get(address).status() == 401
  })
}

test "evidence has to be a picture or a PDF, from the member, before it closes" with scenarios {
  play(() => {
    cast = Cast()
    adding = attaching(cast.id, "%PDF-1.4")
    expect cast.ann.client.send(attaching(cast.id, "<script>")) fails e
      and e.message == "Choose a picture or a PDF."
    expect cast.hal.client.send(adding) fails e and e.kind is :forbidden
    for _ in 0..20 { cast.ann.client.send(adding) }
    expect cast.ann.client.send(adding) fails e and e.message.contains("up to 20 files")
    cast.hear(cast.hal, [1, 2, 3].map(reject))
    cast.answer([1, 2, 3].map(accept))
    expect cast.ann.client.send(adding) fails e and e.message.contains("is closed")
  })
}

test "an outsider's upload is refused just as if there were no such complaint" with scenarios {
  play(() => {
    cast = Cast()
    (outsider, bytes) = (each(cast.sam, Actor("bo", :member)), each("%PDF-1.4", "<script>"))
    for id in [cast.id, "ZZZZ-ZZZZ"] {
      expect outsider.client.send(attaching(id, bytes)) fails e
        and e.kind is :not_found
        and e.message == "There's no complaint here that you can open."
    }
  })
}

test "a browser doesn't cache a PDF, since its reader may be named later" with scenarios {
  play(() => {
    cast = Cast()
    cast.ann.client.send(attaching(cast.id, "%PDF-1.4"))
    expect cast.hal.client.get("/evidence/{cast.id}/1").header("cache-control")
      == "private, no-store"
  })
}
