import ./hop_file
import ./samples { hop_csv, proposal_csv, withdrawal }

fn row(id: Str, power_dbm: Int) -> Text {
  "{id},28,4,Mill,50,8,120,dish,7100,{power_dbm},Farm,50.1,8,140,horn,,"
}

test "the rows take effect together, and the other hops stay" {
  licensed = hop_file.parse(hop_csv([row("Changed", 20), row("Gone", 20), row("Kept", 20)]))
  rows = ["add,{row("Added", 10)}", withdrawal("Gone"), "change,{row("Changed", 30)}"]
  proposed = hop_file.parse_proposal(proposal_csv(each(rows, rows.reversed())), licensed)
  expect proposed.names() == Set.of(["Added", "Changed", "Gone"])
  expect proposed.applied_to(licensed).sorted_by(hop => hop.id[..])
    == hop_file.parse(hop_csv([row("Added", 10), row("Changed", 30), row("Kept", 20)]))
}
