import calls { Edit }
import server/scenarios { PeerResponse, checkpoint, power_loss, set_peer, start, wait }
import ./batches { Plan }
import ./desk
import ./helpers/accounts { disabling }
import ./helpers/growers { only_letter, reporting }
import ./helpers/librarians { calling_off, counting, review_and_confirm, setting_aside }
import ./helpers/seasons { Lopsided, Season, Setup, lopsided, open_season }
import ./main { play }

test "each grower is mailed their own share of a confirmed blend" with scenarios {
  play(() => {
    Season { librarian, beans, .. } = open_season(Setup { bo_saved: 400 })
    since = checkpoint()
    review_and_confirm(librarian, beans)
    wait(1m)
    expect only_letter(since, "Ann").contains("hand over 150 seeds, and keep 4,850.")
    to_bo = only_letter(since, "Bo")
    expect to_bo.contains("hand over 300 seeds, and keep 100.")
    expect to_bo.contains("Leave it at the front desk.")
      and to_bo.contains("https://app.example/batches/{beans}")
  })
}

test "a letter has its batch's instructions, if there are any, and then a link" with scenarios {
  (instructions, shown) = each((" By Friday.\n", " By Friday.\n\n"), ("", ""), (" \n", ""))
  play(() => {
    Season { librarian, beans, .. } = open_season()
    batch = librarian.send(Server.desk.sheet(beans)).batch
    was = Plan { target: batch.target, instructions: batch.instructions }
    _ = librarian.send(Server.batches.change_plan(beans, Edit.of(was, Plan {
      ..was,
      instructions,
    })))

    since = checkpoint()
    review_and_confirm(librarian, beans)
    wait(1m)
    expect only_letter(since, "Cy").replace("\r", "") == """
      The blend of Hidatsa (Bean) is confirmed.
      Please hand over 150 seeds, and keep 0.
      Take them as evenly as you can from your 30 plants. If your seed is already mixed, stir it well first.

      {shown}https://app.example/batches/{beans}

      """
  })
}

test "only a grower with several plants is told to take seed from each" with scenarios {
  play(() => {
    Lopsided { librarian, beans, .. } = lopsided()
    since = checkpoint()
    review_and_confirm(librarian, beans)
    wait(1m)
    expect only_letter(since, "Bo").replace("\r", "").contains("""
      Please hand over 19 seeds, and keep 0.
      Take them as evenly as you can from your 19 plants. If your seed is already mixed, stir it well first.

      Leave it at the front desk.
      """)
    expect only_letter(since, "Ann")
      .replace("\r", "")
      .contains(
        "Please hand over 981 seeds, and keep 4,019.\n\n{top_up_warning}\n\nLeave it at the front desk."
      )
  })
}

test "every letter arrives after the relay has been down and the power has failed" with scenarios {
  play(() => {
    Season { librarian, beans, .. } = open_season()
    set_peer("smtp", :down)
    review_and_confirm(librarian, beans)
    power_loss()
    since = checkpoint()
    set_peer("smtp", :ok)
    start([])
    wait(15m)
    for (name, share) in [("Ann", 150), ("Bo", 300), ("Cy", 150)] {
      expect only_letter(since, name).contains("hand over {share} seeds")
    }
  })
}

test "a letter still goes after the relay has refused it for an hour" with scenarios {
  play(() => {
    Season { librarian, beans, .. } = open_season()
    set_peer("smtp", :status(550))  // as some relays word a sending limit
    review_and_confirm(librarian, beans)
    wait(1h)
    since = checkpoint()
    set_peer("smtp", :ok)
    wait(1h)
    expect only_letter(since, "Ann").contains("hand over 150 seeds")
  })
}

test "every letter goes once the relay recovers, however and however long it failed"
    with scenarios {
  set_time_limit(5m)
  trouble: PeerResponse = each(:down, :stall, :drop, :status(421), :status(452), :status(554))
  length = each(10m, 240h)
  play(() => {
    Season { librarian, beans, .. } = open_season()
    set_peer("smtp", trouble)
    review_and_confirm(librarian, beans)
    wait(length)
    since = checkpoint()
    set_peer("smtp", :ok)
    wait(1h)
    for (name, share) in [("Ann", 150), ("Bo", 300), ("Cy", 150)] {
      expect only_letter(since, name).contains("hand over {share} seeds")
    }
  })
}

test "a late letter doesn't ask for seed that's been ticked off or counted" with scenarios {
  came = each(150, 149, 0)
  play(() => {
    Season { librarian, beans, .. } = open_season()
    set_peer("smtp", :down)
    review_and_confirm(librarian, beans)
    librarian.send(counting(librarian, beans, "Ann", came))
    since = checkpoint()
    set_peer("smtp", :ok)
    wait(15m)
    expect since.outgoing_calls("MAIL Ann@example.com").is_empty()
    expect only_letter(since, "Bo").contains("hand over 300 seeds")
  })
}

test "a grower whose return is set aside is told to keep it" with scenarios {
  play(() => {
    Season { librarian, beans, .. } = open_season()
    librarian.send(reporting(beans, 900, 10))
    librarian.send(setting_aside(librarian, beans, "Ann"))
    since = checkpoint()
    review_and_confirm(librarian, beans)
    wait(1m)
    letter = only_letter(since, "Ann")
    expect letter.contains("It takes none of your seed") and not letter.contains("Take them")
  })
}

test "growers hear that a batch is called off, unless they've been disabled" with scenarios {
  play(() => {
    Season { librarian, beans, .. } = open_season()
    _ = librarian.send(disabling(librarian, "Ann"))
    since = checkpoint()
    librarian.send(calling_off(librarian, beans))
    wait(1m)
    expect only_letter(since, "Bo").contains("has been called off")
    expect since.outgoing_calls("MAIL Ann@example.com").is_empty()
  })
}
