// Analysts publish a comparison's tables, and anyone who's signed in reads them.
import error
import format
import json { Json }
import settings
import sql { Row }
import server/db { Page, Tx }
import server/http { Created }
import server/verbs { Verbs }
import ./access { Analyst, Bearer, Reader }
import ./api { Added, Paging }
import ./comparisons
import ./model/published { PublishedTables }
import ./model/withholding { MinSample }
import ./results { Group }

// The operator's setting. A publication keeps the one that it was made under.
pub data Policy { min_sample: MinSample }

pub fn add_routes(edit router: http.Router<Bearer>) {
  router.with(
    api.whole_population,
    group => group.change("POST /comparisons/:id/publication", publish),
  )
  router.read("GET /publications", list_publications)
  router.read("GET /publications/:id", show_publication)
  router.change("DELETE /publications/:id", withdraw)
}

type Title = Text where 1 <= it.char_count() <= 200

data NewPublication is Json { title: Title }
data Heading is Json, Row { id: Int, comparison_id: Int?, title: Text, published_at: Moment }
data Stored is Row { heading: Heading, tables: json.AsText<PublishedTables> }
data Publication is Json { heading: format.Flat<Heading>, tables: PublishedTables }

// Ids count up, so a comparison's would tell an adviser how many others haven't been published.
fn Heading.for_reader(self, reader: Reader) -> Heading {
  Heading { ..self, comparison_id: if reader.is_adviser() { none } else { @comparison_id } }
}

// Only the whole population is published, since two overlapping groups could be subtracted.
fn publish(analyst: Analyst, edit tx: Tx, id: Int, new: NewPublication) -> Created<Added> {
  comparison = comparisons.get_and_hold(analyst, edit tx, id)
  tables = published.for_advisers(
    results.tabulate(analyst, edit tx, comparison, Group {}),
    settings.Given<Policy>.get().min_sample,
  )

  Created(
    tx.execute_one<Added>("""
      insert into {access.publications_to_change(analyst)} (comparison_id, title, tables)
      values ({id}, {new.title}, {json.AsText(tables)})
      on conflict (comparison_id) do nothing returning id
      """)
      else fail error.conflict("That comparison is already published.", code: "published")
  )
}

fn list_publications(reader: Reader, paging: Paging) -> Page<Heading> {
  page = db.page<Heading>(access.publications(reader), "id", paging.page())
  Page { items: page.items.map(heading => heading.for_reader(reader)), next: page.next }
}

fn show_publication(reader: Reader, id: Int) -> Publication {
  stored = error.found(db.find<Stored>(access.publications(reader), id))
  Publication {
    heading: format.Flat(stored.heading.for_reader(reader)),
    tables: stored.tables.value,
  }
}

fn withdraw(analyst: Analyst, edit tx: Tx, id: Int) {
  tx.must_change("delete from {access.publications_to_change(analyst)} where id = {id}")
}
