// A reload, Back or Forward shows a round as it was last left in the tab.
import browser
import ./address
import ./exhibit
import ./tab_storage

task keep_address {
  restart on exhibit.round.puzzle

  address.show(exhibit.round.puzzle)
}

task keep_round {
  restart on exhibit.round

  tab_storage.keep(exhibit.round)
}

// Back or Forward can wake this page just as it was left, though its round has since been played on
// another page of the tab.
task catch_up {
  loop {
    await Window.wait_for(["pageshow"])
    tab_storage.read_again()
    latest = tab_storage.recall(exhibit.round.puzzle)
    if latest != exhibit.round { exhibit.replace_old_copy(latest) }

    // As after a reload, it's now the newest of the tab's rounds.
    tab_storage.keep(exhibit.round)
  }
}

// If another site came in between, Chromium wakes a page with an old copy of the storage too, so it
// can't catch up. But a sleeping page that's sent a message is dropped, and is then loaded afresh.
task drop_sleeping_pages {
  loop {
    channel = BroadcastChannel("rounds")
    channel.post_message(none)

    // While this page has the only copy of some work, it mustn't be dropped.
    await until tab_storage.has_failed
    channel.close()
    await until not tab_storage.has_failed
  }
}
