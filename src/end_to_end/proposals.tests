// A proposal's report: first what harms a receiver, then what doesn't, and then unusable models.
import server/scenarios
import ../main { judge, with_example }
import ../samples { h1, h2, h3, header, hop_csv, new_hop, proposal_csv, spur, withdrawal }

test "a new hop harms its own receiver and a licensed one" with scenarios {
  with_example(hop_csv([h1, h2, h3]), () => {
    result = judge(proposal_csv(["add,{new_hop}"]))
    expect result.exit_code == 1
    expect result.stdout == """
      NEW at Church End, 7456 MHz: harmed, new, 35.30 dB after
        interference -60.2 dBm from 2 transmitters, noise -95.5 dBm
        hop  from          dBm  share    km  tx angle  rx angle
        H1   Millbrook   -60.2   100%   5.7       5.1       1.2
        H2   Oakfield   -135.4     0%  18.0      64.2      72.1

      H1 at Beacon Hill, 7442 MHz: harmed, 0.02 dB before, 25.75 dB after
        interference -69.8 dBm from 2 transmitters, noise -95.5 dBm
        hop  from         dBm  share    km  tx angle  rx angle
        NEW  Westmoor   -69.8   100%  28.3       4.4       1.8
        H2   Oakfield  -119.2     0%  28.5      35.0      36.6

      Proposal: 1 added, 0 changed, 0 withdrawn, with 1 dB allowed
      Receivers reached: 2 harmed, 0 relieved, 1 unharmed, 0 unknown
      Pairs before: 2 judged, 0 not judged
      Pairs after: 6 judged, 0 not judged

      """
  })
}

test "a small rise harms a receiver that was only just clear" with scenarios {
  with_example(hop_csv([h1, h2, h3, new_hop.replace("7456,27", "7456,-6")]), () => {
    result =
      judge(proposal_csv(["change,{new_hop.replace("7456,27", "7456,-4")}", withdrawal("H2")]))
    expect result.exit_code == 1
    expect result.stdout == """
      H1 at Beacon Hill, 7442 MHz: harmed, 0.76 dB before, 1.13 dB after
        interference -100.8 dBm from 1 transmitter, noise -95.5 dBm
        hop  from         dBm  share    km  tx angle  rx angle
        NEW  Westmoor  -100.8   100%  28.3       4.4       1.8

      Proposed and unharmed:
        NEW at Church End, 7456 MHz: 35.30 dB before, 35.30 dB after

      Proposal: 0 added, 1 changed, 1 withdrawn, with 1 dB allowed
      Receivers reached: 1 harmed, 0 relieved, 2 unharmed, 0 unknown
      Pairs before: 5 judged, 0 not judged
      Pairs after: 2 judged, 0 not judged

      """
  })
}

test "renaming a degraded receiver's site makes it new, and so harmed" with scenarios {
  with_example(hop_csv([h1, h2, h3, new_hop]), () => {
    result = judge(proposal_csv(["change,{new_hop.replace("Church End", "Church Lane")}"]))
    expect result.exit_code == 1
    expect result.stdout == """
      NEW at Church Lane, 7456 MHz: harmed, new, 35.30 dB after
        interference -60.2 dBm from 2 transmitters, noise -95.5 dBm
        hop  from          dBm  share    km  tx angle  rx angle
        H1   Millbrook   -60.2   100%   5.7       5.1       1.2
        H2   Oakfield   -135.4     0%  18.0      64.2      72.1

      Proposal: 0 added, 1 changed, 0 withdrawn, with 1 dB allowed
      Receivers reached: 1 harmed, 0 relieved, 2 unharmed, 0 unknown
      Pairs before: 4 judged, 0 not judged
      Pairs after: 6 judged, 0 not judged

      """
  })
}

test "old interference can't hide a strong newcomer" with scenarios {
  with_example(hop_csv([h1, h2, h3, new_hop]), () => {
    result = judge(proposal_csv(["add,{spur}"]), "--worst 1")
    expect result.exit_code == 1
    expect result.stdout == """
      H1 at Beacon Hill, 7442 MHz: harmed, 25.75 dB before, 25.78 dB after
        interference -69.7 dBm from 3 transmitters, noise -95.5 dBm
        hop   from        dBm  share    km  tx angle  rx angle
        NEW   Westmoor  -69.8    99%  28.3       4.4       1.8
        SPUR  Fox Lane  -90.9     1%  23.4       5.0      10.5

      Proposed and unharmed:
        SPUR at Mill Pond, 7430 MHz: new, 0.38 dB after

      Proposal: 1 added, 0 changed, 0 withdrawn, with 1 dB allowed
      Receivers reached: 1 harmed, 0 relieved, 3 unharmed, 0 unknown
      Pairs before: 6 judged, 0 not judged
      Pairs after: 12 judged, 0 not judged

      """
  })
}

test "a withdrawal can't hide a strong newcomer" with scenarios {
  newcomer = "X,28,4,Westmoor,50.985,-2.100,140,dish-0.6m,7428,17,Far,50.99,-2.05,160,dish-0.6m,,"
  with_example(hop_csv([h1, h2, h3, new_hop]), () => {
    result = judge(proposal_csv([withdrawal("NEW"), "add,{newcomer}"]))
    expect result.exit_code == 1
    expect result.stdout == """
      H1 at Beacon Hill, 7442 MHz: harmed, 25.75 dB before, 24.99 dB after
        interference -70.5 dBm from 2 transmitters, noise -95.5 dBm
        hop  from         dBm  share    km  tx angle  rx angle
        X    Westmoor   -70.5   100%  28.3       1.0       1.8
        H2   Oakfield  -119.2     0%  28.5      35.0      36.6

      Proposed and unharmed:
        X at Far, 7428 MHz: new, 0.00 dB after

      Proposal: 1 added, 0 changed, 1 withdrawn, with 1 dB allowed
      Receivers reached: 1 harmed, 0 relieved, 2 unharmed, 0 unknown
      Pairs before: 4 judged, 0 not judged
      Pairs after: 6 judged, 0 not judged

      """
  })
}

test "interference on a receiver's old channel can't hide that on its new one" with scenarios {
  y = "Y,28,4,Millbrook,51.000,-2.000,180,dish-0.6m,7540,20,Hill Top,51.200,-1.990,260,dish-0.6m,,"
  with_example(hop_csv([h1, h2, h3, new_hop, y]), () => {
    result = judge(proposal_csv(["change,{new_hop.replace("7456", "7540")}"]))
    expect result.exit_code == 1
    expect result.stdout == """
      NEW at Church End, 7540 MHz: harmed, 35.30 dB before, 7.91 dB after
        interference -88.4 dBm from 1 transmitter, noise -95.5 dBm
        hop  from         dBm  share   km  tx angle  rx angle
        Y    Millbrook  -88.4   100%  5.7      77.0       1.2

      Relieved:
        H1 at Beacon Hill, 7442 MHz: 25.75 dB before, 0.02 dB after

      Proposal: 0 added, 1 changed, 0 withdrawn, with 1 dB allowed
      Receivers reached: 1 harmed, 1 relieved, 2 unharmed, 0 unknown
      Pairs before: 6 judged, 0 not judged
      Pairs after: 4 judged, 0 not judged

      """
  })
}

test "rounding can't hide a newcomer at a receiver that's drowned already" with scenarios {
  drowned = "R,0.025,4,A,0,0,50,dish-0.6m,7000,20,B,0,0.1,50,dish-0.6m,,"
  on_its_mast = "T,0.025,4,B,0,0.1,50,dish-0.6m,7000,40,E,0.1,0.1,50,dish-0.6m,,"
  newcomer = "N,0.025,4,F,0,-0.1,50,dish-0.6m,7000,-46,G,0,-0.05,50,dish-0.6m,,"
  with_example(hop_csv([drowned, on_its_mast]), () => {
    result = judge(proposal_csv(["add,{newcomer}"]))
    expect result.exit_code == 1
    expect result.stdout == """
      R at B, 7000 MHz: harmed, 166.00 dB before, 166.00 dB after
        interference 40.0 dBm from 2 transmitters, noise -126.0 dBm
        hop  from     dBm  share    km  tx angle  rx angle
        T    B       40.0   100%   0.0       0.0       0.0
        N    F     -120.5     0%  22.3       0.1       0.1

      Proposed and unharmed:
        N at G, 7000 MHz: new, 0.32 dB after

      Proposal: 1 added, 0 changed, 0 withdrawn, with 1 dB allowed
      Receivers reached: 1 harmed, 0 relieved, 2 unharmed, 0 unknown
      Pairs before: 2 judged, 0 not judged
      Pairs after: 6 judged, 0 not judged

      """
  })
}

test "two small rises harm a receiver together, though its total falls" with scenarios {
  victim = "V,28,4,West,0,-0.1,50,dish-0.6m,7000,20,Hub,0,0,50,dish-0.6m,,"
  loud = "LOUD,28,4,Far,0,-0.3,50,dish-0.6m,7000,0,Mid,0,-0.2,50,dish-0.6m,,"
  with_example(hop_csv([victim, loud]), () => {
    result = judge(proposal_csv([
      "change,{loud.replace("7000,0", "7000,-3")}",
      "add,P,28,4,P Low,0.05,-0.3,50,dish-0.6m,7000,12,P High,0.05,-0.25,50,dish-0.6m,,",
      "add,Q,28,4,Q Low,-0.05,-0.3,50,dish-0.6m,7000,11,Q High,-0.05,-0.25,50,dish-0.6m,,",
    ]))
    expect result.exit_code == 1
    expect result.stdout == """
      V at Hub, 7000 MHz: harmed, 17.50 dB before, 14.62 dB after
        interference -81.0 dBm from 3 transmitters, noise -95.5 dBm
        hop   from      dBm  share    km  tx angle  rx angle
        LOUD  Far     -81.1    99%  33.4       0.1       0.1
        P     P Low  -103.3     1%  33.9       9.4       9.4
        Q     Q Low  -104.3     0%  33.9       9.4       9.4

      Proposed and unharmed:
        LOUD at Mid, 7000 MHz: 0.00 dB before, 0.11 dB after
        P at P High, 7000 MHz: new, 0.00 dB after
        Q at Q High, 7000 MHz: new, 0.00 dB after

      Proposal: 2 added, 1 changed, 0 withdrawn, with 1 dB allowed
      Receivers reached: 1 harmed, 0 relieved, 3 unharmed, 0 unknown
      Pairs before: 2 judged, 0 not judged
      Pairs after: 12 judged, 0 not judged

      """
  })
}

test "a change of channel relieves two receivers" with scenarios {
  with_example(hop_csv([h1, h2, h3, new_hop]), () => {
    result = judge(
      "{header},action\n{new_hop.replace("7456", "7512")},change\nH3{",".repeat(17)}withdraw\n"
    )
    expect result.exit_code == 0
    expect result.stdout == """
      Relieved:
        H1 at Beacon Hill, 7442 MHz: 25.75 dB before, 0.02 dB after
        NEW at Church End, 7512 MHz: 35.30 dB before, 0.00 dB after

      Proposal: 0 added, 1 changed, 1 withdrawn, with 1 dB allowed
      Receivers reached: 0 harmed, 2 relieved, 1 unharmed, 0 unknown
      Pairs before: 6 judged, 0 not judged
      Pairs after: 2 judged, 0 not judged

      """
  })
}

test "swapping a hop's ends harms nothing, even with 0 dB allowed" with scenarios {
  swapped = "H1,28,4,Beacon Hill,51.020,-1.700,260,dish-1.8m,7596,24,"
    + "Millbrook,51.000,-2.000,180,dish-1.8m,7442,24"
  with_example(hop_csv([h1, h2, h3, new_hop]), () => {
    result = judge(proposal_csv(["change,{swapped}"]), "--allowed 0")
    expect result.exit_code == 0
    expect result.stdout == """
      Proposed and unharmed:
        H1 at Beacon Hill, 7442 MHz: 25.75 dB before, 25.75 dB after
        H1 at Millbrook, 7596 MHz: 0.01 dB before, 0.01 dB after

      Proposal: 0 added, 1 changed, 0 withdrawn, with 0 dB allowed
      Receivers reached: 0 harmed, 0 relieved, 5 unharmed, 0 unknown
      Pairs before: 8 judged, 0 not judged
      Pairs after: 8 judged, 0 not judged

      """
  })
}

test "withdrawing every hop harms nothing, even with 0 dB allowed" with scenarios {
  with_example(hop_csv([h1, h2, h3, new_hop]), () => {
    rows = ["withdraw,{h1}", "withdraw,{h2}", "withdraw,{h3}", "withdraw,{new_hop}"]
    result = judge(proposal_csv([rows.join("\n")]), "--allowed 0")
    expect result.exit_code == 0
    expect result.stdout == """
      Proposal: 0 added, 0 changed, 4 withdrawn, with 0 dB allowed
      Receivers reached: 0 harmed, 0 relieved, 0 unharmed, 0 unknown
      Pairs before: 0 judged, 0 not judged
      Pairs after: 0 judged, 0 not judged

      """
  })
}

test "neither old interference nor a model that isn't needed counts against a proposal"
    with scenarios {
  with_example(hop_csv([h1, h2, h3.replace("dish-0.6m", "lost"), new_hop]), () => {
    result = judge(proposal_csv(["add,{spur.replace("7430,20", "7430,0")}"]))
    expect result.exit_code == 0
    expect result.stdout == """
      Proposed and unharmed:
        SPUR at Mill Pond, 7430 MHz: new, 0.38 dB after

      Unusable antenna models:
        lost: "patterns/lost.pat": no such file or folder

      Proposal: 1 added, 0 changed, 0 withdrawn, with 1 dB allowed
      Receivers reached: 0 harmed, 0 relieved, 4 unharmed, 0 unknown
      Pairs before: 6 judged, 0 not judged
      Pairs after: 12 judged, 0 not judged

      """
  })
}

test "a missing pattern leaves a proposal's receivers unknown" with scenarios {
  with_example(hop_csv([h1, h2.replace("150,dish-0.6m", "150,lost"), h3]), () => {
    result = judge(proposal_csv(["add,{new_hop}"]))
    expect result.exit_code == 3
    expect result.stdout == """
      Not fully screened:
        H1 at Beacon Hill, 7442 MHz: at least 0.00 dB before, at least 25.75 dB after
        NEW at Church End, 7456 MHz: new, at least 35.30 dB after

      Unusable antenna models:
        lost: "patterns/lost.pat": no such file or folder

      Proposal: 1 added, 0 changed, 0 withdrawn, with 1 dB allowed
      Receivers reached: 0 harmed, 0 relieved, 1 unharmed, 2 unknown
      Pairs before: 1 judged, 1 not judged
      Pairs after: 4 judged, 2 not judged

      """
  })
}

test "unusable models of either file are listed, and the last hop may be withdrawn" with scenarios {
  with_example(hop_csv([h3.replace("dish-0.6m", "old")]), () => {
    result = judge(proposal_csv([withdrawal("H3"), "add,{h2.replace("dish-0.6m", "fresh")}"]))
    expect result.exit_code == 0
    expect result.stdout.contains("""
      Unusable antenna models:
        old: "patterns/old.pat": no such file or folder
        fresh: "patterns/fresh.pat": no such file or folder

      """)
    result_alone = judge(proposal_csv([withdrawal("H3")]))
    expect result_alone.exit_code == 0
    expect result_alone.stdout.contains("reached: 0 harmed, 0 relieved, 0 unharmed, 0 unknown\n")
  })
}
