import ./balance { Balance, Volume }
import ./finding { Finding, Stretch }
import ./river_file

test "the columns are wide enough for the widest figure, whatever makes it wide" {
  (tolerance, line) = each((0, "flow A 5000000"), (0, "release A 5000000"), (5_000_000, ""))
  river = river_file.parse("""
    hours 1
    gauge A tolerance 0
    gauge B tolerance {tolerance} from A 0
    {line}
    """).river

  balance = Balance {
    inflow: Volume.zero(),
    withdrawn: 0,
    measured: Volume { liters: 5_000_000, tolerance: 0 },
  }

  finding = Finding.balance(Stretch { sources: [0], bridged: [] }, balance)
  journal = Journal(river)
  expect journal.heading()
      + journal.row(0, Posting { gauge: 1, hour: 0, finding, is_revision: false })
    == """
       now hour     inflow  withdrawn   expected   measured    missing  tolerance  verdict   stretch
         0    0          0          0          0  5,000,000 -5,000,000          0  GAIN      A > B

      """
}
