import server/scenarios { Reply, kill, start }
import ./scene { admin, with_server }

with scenarios

test "a journal has one cap, however its spaces and its Turkish letters are typed" {
  restarts = each(false, true)
  with_server(() => {
    keeper = admin()
    for at, journal in [
      "Applied Linguistics",
      "Applied  Linguistics",
      "Applied\u{a0}Linguistics",
      "Tıp Dergisi",
      "TIP DERGİSİ",
      "AppliedLinguistics",
    ] {
      expect scene.upload(keeper, "paper {at + 1}", journal: journal).text_at("journal") == journal
      if restarts {
        kill()
        start([])
      }
    }

    drawn = keeper.post("/samples", scene.one_group(size: 6, journal_cap: 1))
    expect scene.article_ids(drawn) == [6, 3, 5]
    expect drawn.int_at("groups.0.shortage.empty_places") == 3
    expect drawn.int_at("groups.0.shortage.over_cap") == 3
    expect drawn.json_at("groups.0.shortage.capped_journals")
      == `[{"journal":"Applied Linguistics","passed_over":2},{"journal":"Tıp Dergisi","passed_over":1}]`
    expect keeper.get("/articles/5").text_at("journal") == "TIP DERGİSİ"
  })
}
