// "Undo last answer", on a bad connection and beside a second device. The race is `Town.usual`.
import test_tabs { BrowserTab }
import server/scenarios { wait }
import ./main { play }
import ./matching/score { Response }
import ./quiz_tab { after_parks, asked, ranking, reply, undo }
import ./town { Town, agree, disagree, responses, topics }

with scenarios, test_tabs

test "Undo is off while an answer or a skip is on its way, and then takes back that one" {
  play(() => {
    (town, tab) = after_parks()
    button = each("Disagree", "Skip")
    tab.set_network(each(:late_request(1500ms), :late_reply(1500ms)))
    reply(tab, "Buses", [button])
    wait(1s)
    expect tab.is_disabled(undo)

    wait(1s)
    expect asked(tab) == "More Homes."
    if button == "Disagree" {
      expect ranking(tab) == ["Ann 1 point", "Bo 1 point", "Cy 1 point"]
    }

    tab.click(undo)
    expect asked(tab) == "More Buses."
    expect ranking(tab) == ["Ann 1 point", "Bo 0 points", "Cy 0 points"]
    expect responses(town.vera, town.race) == [agree, :unasked, :unasked, :unasked]
  })
}

test "Undo doesn't take back an earlier answer from a screen that's out of date" {
  play(() => {
    (town, tab) = after_parks()
    tab.set_network(:offline)
    town.vera_says("Buses", disagree)
    reply(tab, "Buses", [undo])
    catch_up(tab)
    expect responses(town.vera, town.race) == [agree, disagree, :unasked, :unasked]
    expect tab.is_visible("That's no longer your last answer, so nothing was undone.")
    reply(tab, "Homes", [undo])
    expect responses(town.vera, town.race) == [agree, :unasked, :unasked, :unasked]
  })
}

test "Undo comes back only once the screen shows that her answer was saved" {
  play(() => {
    (_, tab) = after_parks()
    connect(tab, each(:late_request, :late_reply, :lost_request, :lost_reply))
    reply(tab, "Buses", ["Disagree"])
    always(() => tab.is_disabled(undo) or asked(tab) == "More Homes.", () => wait(15s))
    expect tab.is_enabled(undo)
  })
}

test "Undo comes back once her answer has failed" {
  play(() => {
    (town, tab) = after_parks()
    tab.set_network(:late_request(1500ms))
    reply(tab, "Buses", ["Disagree"])
    town.remove_statement("Buses")
    catch_up(tab)
    expect tab.is_visible("That statement has been reworded or removed.")
    tab.click(undo)
    expect responses(town.vera, town.race) == [:unasked, :unasked, :unasked]
  })
}

test "Undo passes over an answer whose statement has gone" {
  play(() => {
    (town, tab) = after_parks()
    reply(tab, "Buses", ["Disagree"])
    town.remove_statement("Buses")
    catch_up(tab)
    tab.click(undo)
    expect responses(town.vera, town.race) == [:unasked, :unasked, :unasked]
  })
}

test "Undo is refused if its statement has gone while her screen was out of date" {
  play(() => {
    (town, tab) = after_parks()
    reply(tab, "Buses", ["Disagree"])
    tab.set_network(:offline)
    town.remove_statement("Buses")
    tab.click(undo)
    catch_up(tab)
    expect tab.is_visible("That statement has been reworded or removed.")
    expect responses(town.vera, town.race) == [agree, :unasked, :unasked]
    expect ranking(tab) == ["Ann 1 point", "Bo 0 points", "Cy 0 points"]
  })
}

test "Undo stays off if she reloads, until the page knows what became of her answer" {
  play(() => {
    (town, tab) = after_parks()
    arrives = each(true, false)
    connect(tab, if arrives { :late_request } else { :lost_request })
    reply(tab, "Buses", ["Disagree"])
    tab.reload()
    expect tab.is_disabled(undo)

    catch_up(tab)
    expect tab.is_visible("Your last change wasn't saved before you left.") == not arrives
    tab.click(undo)
    expect responses(town.vera, town.race)[..2]
      == [if arrives { agree } else { :unasked }, :unasked]
  })
}

// ## On drawn histories

type Which = Int where 0 <= it <= 3
type Connection = quick | late_request | late_reply | lost_request | lost_reply

type Step =
  | here(skips: Bool, connection: Connection)
  | elsewhere(Which)  // She disagrees on another device, while this one is offline.
  | undoing
  | waiting

// What should be saved: the topics and her responses, in the order that she gave them.
type History = List<(Text, Response)>

fn record(edit history: History, topic: Str, response: Response) {
  history.retain(it => it.0 != topic)
  history.push((topic, response))
}

fn connect(tab: BrowserTab, connection: Connection) {
  tab.set_network(match connection {
    :quick => :ok
    :late_request => :late_request(1500ms)
    :late_reply => :late_reply(1500ms)
    :lost_request => :lost_request(1)
    :lost_reply => :lost_reply(1)
  })
}

// Lets all that's on its way arrive, and the tab hear of it.
fn catch_up(tab: BrowserTab) {
  tab.set_network(:ok)
  wait(15s)
}

fn is_saved(town: Town, history: History) -> Bool {
  responses(town.vera, town.race)
    == topics[..4].map(topic => history.first_where(it => it.0 == topic)?.1 else :unasked)
}

test "Undo takes back her last answer or skip, and never another" (steps: [Step; 8]) {
  set_time_limit(5m)
  play(() => {
    (town, tab) = after_parks()
    var history: History = [("Parks", agree)], is_up_to_date = true
    for step in steps {
      if step is not :undoing and not is_up_to_date {
        catch_up(tab)
        is_up_to_date = true
      }

      match step {
        :here(skips, connection) => if topics.first_where(it => asked(tab).contains(it))
            is some(topic) {
          connect(tab, connection)
          tab.click(if skips { "Skip" } else { "Agree" })
          record(edit history, topic, if skips { :skipped } else { agree })
          is_up_to_date = connection is :quick
          wait(1s)
        }
        :elsewhere(which) => {
          tab.set_network(:offline)
          town.vera_says(topics[which], disagree)
          record(edit history, topics[which], disagree)
          is_up_to_date = false
        }
        :undoing => if not history.is_empty() {
          if is_up_to_date or (tab.is_visible(undo) and tab.is_enabled(undo)) { tab.click(undo) }
          catch_up(tab)

          // From a screen that's behind, it may do nothing.
          if is_up_to_date or not is_saved(town, history) { _ = history.pop() }
          expect is_saved(town, history)
          is_up_to_date = true
        }
        :waiting => {}
      }
    }

    catch_up(tab)
    expect is_saved(town, history)
  })
}
