// The list of the ballots that a group's hosts have thrown out.
import locale
import extra/data_table
import ../../src/history { Reason, ThrownOutBallot }

pub view ThrownOutTable(ballots: List<ThrownOutBallot>) {
  live columns = [
    data_table.column("voter", "Voter"),
    data_table.column("choice", "Their choice"),
    data_table.column("question", "Question"),
    data_table.column("reason", "What happened", searchable: false),
    data_table.column("host", "Host"),
    data_table.column("place", "Date", searchable: false),
  ]
  live table =
    data_table.table(ballots, ballot => "{ballot.place}", @columns, default_sort: "-place")

  <p class="muted">
    "A ballot is thrown out when a host calls off its round or removes its voter. It adds nothing to anyone's rounds, wins or luck."
  </p>
  <data_table.Search table={@table} label="Search the ballots"/>
  <data_table.Table table={@table} label="Thrown out" empty="Nothing has been thrown out.">
    view cell(ballot, field) {
      match field {
        "reason" => "{describe(ballot.reason)}"
        "place" => "{locale.moment_date(ballot.thrown_at)}"
        else => "{@table.cell_text(ballot, field)}"
      }
    }
  </data_table.Table>
  <data_table.Footer table={@table}/>
}

table describe(reason: Reason) -> Str {
  :called_off => "Round called off"
  :removed    => "Voter removed"
}
