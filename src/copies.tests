// Several copies of the real main, on one simulated machine.
import server/scenarios
import ./card
import ./dance { Dance }
import ./main

test "copies that are closed at once each get a file of their own" with scenarios {
  scenarios.run(main.main, autostart: false, () => {
    titles: List<dance.Title> = ["Jig", "Polka", "Reel"]
    copies = titles.map(title => {
      started = scenarios.start_command("rose.txt", has_terminal: true)
      started.type_text("T{title}\r")
      started
    })

    scenarios.wait(1s)
    simulate(only: [], () => {
      for running in copies { running.signal(:hup) }
      for running in copies { expect running.wait_for_exit(10s) == 129 }
    })

    rescued = [1, 2, 3, 4].filter_map(number => scenarios.read_file("unsaved-dance-{number}.txt"))
    expect rescued.sorted() == titles.map(title => card.write(Dance { title }))
  })
}
