// The office around the resolver in a scene: its machines, and the upstream directory. They spell
// out the protocol for themselves, and use none of the resolver's code.
import fake_net
import net
import tasks
import unix
import server/scenarios {
  kill, move_clock, power_loss, send_sigterm, start, udp_connect_to, wait, write_bytes, write_file,
}
import ./main as program

// ## The directory

// In a script, each reply comes after its delay, and ID and NAME stand for the request's. NOW
// stands for the time at which the request arrived, and BAD for a byte that isn't UTF-8.
// A reply that ends in PAD and a number is filled out with x's to that many bytes.
pub type Script = List<(Duration, Text)>

// `at` is on the scene's own clock, in milliseconds, which no change of the date moves.
pub data Heard { id: Text, name: Text, at: Int, from_port: Int }

pub shared port Directory = FakeDirectory {
  set,
  answer_after,
  set_script,
  set_silent,
  set_lag,
  hear,
  heard,
  count,
  peak_rate,
  peak_within,
}

pub type FakeDirectory {
  scripts: Map<Text, Script> = Map(),
  is_silent: Bool = false,
  lag: Duration = 0s,
  requests: List<Heard> = [],
}

pub fn FakeDirectory.new() -> FakeDirectory { FakeDirectory {} }

pub fn FakeDirectory.set(edit self, name: Str, ttl: Int, value: Str) {
  @answer_after(10ms, name, ttl, value)
}

pub fn FakeDirectory.answer_after(edit self, delay: Duration, name: Str, ttl: Int, value: Str) {
  @set_script(name, [(delay, "fresh ID NAME {ttl} is {value}")])
}

pub fn FakeDirectory.set_script(edit self, name: Str, take script: Script) {
  @scripts[name] = script
}

pub fn FakeDirectory.set_silent(edit self, is_silent: Bool) { @is_silent = is_silent }

// From now on, requests count as taking this much longer to arrive.
pub fn FakeDirectory.set_lag(edit self, lag: Duration) { @lag = lag }

pub fn FakeDirectory.heard(self) -> List<Heard> { @requests }

pub fn FakeDirectory.count(self, name: Str) -> Int { @requests.count(heard => heard.name == name) }

pub fn FakeDirectory.peak_rate(self) -> Int { @peak_within(1s) }

// The most requests that arrived in any one period, counting both of its ends.
pub fn FakeDirectory.peak_within(self, period: Duration) -> Int {
  counts = @requests.map(first => @requests.count(each => 0 <= each.at - first.at <= period.ms()))
  counts.max() else 0
}

pub fn FakeDirectory.hear(edit self, take heard: Heard) -> Script {
  // A copy that the network made gets a reply, but it isn't another request of the resolver's.
  if not @requests.any(each => each.id == heard.id) {
    @requests.push(Heard { ..heard, at: heard.at + @lag.ms() })
  }

  if @is_silent { return [] }
  @scripts.get(heard.name) else [(10ms, "fresh ID NAME 30 unknown")]
}

// Runs until it's canceled.
pub fn run_directory(at_port: net.Port) {
  :ok(socket) = Udp.listen("127.0.0.1", at_port) else panic("the directory's port is taken")
  tasks.workers<(net.Peer, List<u8>)>(
    () => {
      var datagram = List<u8>()
      :ok(_, sender) = Udp.receive(socket, edit datagram, 1024) else return :done
      :ok((sender, datagram))
    },
    ((sender, datagram)) => {
      text = datagram.utf8_lossy()
      ["ask", id, name] = text.words().list() else panic("the resolver sent something odd")
      at = scenarios.now()
      from = sender.endpoint() else panic("a datagram has a sender")
      for (delay, line) in Directory.hear(Heard { id, name, at, from_port: Int(from.port) }) {
        _ = tasks.sleep(delay)
        reply = line.replace("ID", id).replace("NAME", name).replace("NOW", "{at}")
        _ = Udp.reply(socket, sender, padded(reply).bytes.replace("BAD", [0xff]))
      }
    },
  )
}

fn padded(reply: Str) -> Text {
  (beginning, digits) = reply.cut_text("PAD")
  size = digits?.to_int() else return reply
  beginning.pad_end(size, 'x')
}

// The resolver is waiting on a request for as long as the socket that it came from is open.
pub fn has_one_refresh_per_name() -> Bool {
  waiting = Directory.heard().filter(heard => fake_net.Network.has_datagram_socket(heard.from_port))
  Set.of(waiting.map(heard => heard.name)).size == waiting.size
}

// ## The resolver's machine

// A scene's machine never sleeps or boots again, so this keeps how far those have moved its uptime.
pub shared port Uptime = UptimeShift { shift, move_by }

pub type UptimeShift { total: Duration = 0s }

pub fn UptimeShift.new() -> UptimeShift { UptimeShift {} }

pub fn UptimeShift.shift(self) -> Duration { @total }

pub fn UptimeShift.move_by(edit self, change: Duration) { @total += change }

fn uptime() -> Duration {
  1us * (Process.read_clock(:since_boot) / 1000) + Uptime.shift()
}

// The machine has just booted. Call it while the resolver is stopped.
pub fn reboot() { Uptime.move_by(-uptime()) }

pub fn sleep_machine(length: Duration) {
  Uptime.move_by(length)
  move_clock(length)
}

shared type ShiftedProcess {}

ShiftedProcess is Process {
  forward pid,
    user,
    group,
    identity,
    groups,
    is_alive,
    resource_limit,
    priority,
    host_name,
    program_name,
    program_path,
    system,
    uname,
    cpu_count,
    cpus,
    resource_usage

  fn read_clock(self, which: unix.SystemClock) -> Int {
    if which is :since_boot { uptime().micros() * 1000 } else { Process.read_clock(which) }
  }
}

fn main() -> u8 {
  with Process = ShiftedProcess {} { program.main() }
}

// ## The resolver and its clients

const directory_port = 9000

fn places(upstream_port: net.Port = directory_port) -> List<Text> {
  ["--listen", "127.0.0.1:8090", "--upstream", "127.0.0.1:{upstream_port}", "--data", "data"]
}

pub const with_admin: List<Text> = ["--admin", "127.0.0.1:8091"]
pub const with_kept: List<Text> = with_admin + ["--keep", "kept.txt"]

// Runs a scene in which the resolver has never been started.
pub fn with_new_office(scene: fn()) {
  scenarios.run(main, autostart: false, beside: () => run_directory(directory_port), scene)
}

// Runs a scene in which the resolver has been started with these options.
pub fn with_office(options: [Text] = [], scene: fn()) {
  with_new_office(() => {
    restart(options)
    wait(2s)  // The resolver asks the upstream nothing in its first second.
    scene()
  })
}

// Stops the resolver if it's running, and starts it.
pub fn restart(options: [Text] = [], upstream_port: net.Port = directory_port) {
  start(places(upstream_port) + options)
}

// Restarts the resolver with `with_kept`, and with this as the file that lists the names.
pub fn restart_keeping(list: Str, options: [Text] = []) {
  write_file("kept.txt", list)
  restart(with_kept + options)
}

// Like `restart`, for a scene that may need over the 30 seconds that `send_sigterm` allows a stop.
pub fn restart_as_process(options: [Text]) -> scenarios.HostProcess {
  send_sigterm()
  process = scenarios.start_command((places() + options).join(" "))
  wait(2s)
  process
}

// Runs the resolver until it gives up.
pub fn run_to_exit(options: [Text]) -> scenarios.CommandResult {
  scenarios.run_command((places() + options).join(" "))
}

// Starts the resolver while something else has its port, and expects it to give up.
pub fn fail_to_start() {
  _taken = Udp.listen("127.0.0.1", 8090)
  expect run_to_exit([]).exit_code == 1
}

// Sends a datagram, and returns the reply, or "" if none comes in time.
pub fn send(datagram: Str, client: Str = "desk", limit: Duration = 5s) -> Text {
  udp_connect_to(client, 8090)
  write_bytes(client, datagram, limit).bytes().utf8_lossy()
}

// Asks for a name, and returns the reply without its id and name.
pub fn ask(name: Str, client: Str = "desk", limit: Duration = 5s) -> Text {
  send("ask 7 {name}\n", client, limit).replace(" 7 {name}", "").trim_suffix("\n")
}

// Asks for this many new names at once, each from a client of its own.
pub fn ask_many(prefix: Str, count: Int) -> List<Text> {
  tasks.map_index(count, i => ask("{prefix}-{i}", "{prefix}-{i}"))
}

// Sends a line to the administrator's address, and returns the reply's, or "" if none comes.
pub fn command(line: Str, client: Str = "admin", limit: Duration = 5s) -> Text {
  udp_connect_to(client, 8091)
  write_bytes(client, "{line}\n", limit).bytes().utf8_lossy().trim_suffix("\n")
}

pub fn link_state() -> Text {
  command("status 1").words().get(2) else panic("there's no status")
}

pub fn is_fresh(reply: Str, value: Str) -> Bool {
  reply.starts_with("fresh ") and reply.ends_with(" is {value}")
}

// What standard error has said of the link, as "down" or "back" for each line.
pub fn link_news(since: scenarios.Checkpoint) -> List<Text> {
  words: List<Text> = ["down", "back"]
  since.log_lines().flat_map(line => words.filter(word => line.contains("upstream {word}")))
}

// The lines on standard error that have these words.
pub fn lines_with(words: Str, since: scenarios.Checkpoint) -> List<Text> {
  since.log_lines().filter(line => line.contains(words))
}

pub type Stop = sigterm | kill | power_loss

pub fn stop(how: Stop) {
  match how {
    :sigterm => send_sigterm()
    :kill => kill()
    :power_loss => power_loss()
  }
}

// ## Timing

// Returns an action's result, and how long it took.
pub fn timed<T>(action: fn() -> T) -> (T, Duration) {
  began_at = scenarios.now()
  outcome = action()
  (outcome, 1ms * (scenarios.now() - began_at))
}

// A scene's client notices a reply a few milliseconds late, so these two round to a tenth of a
// second.
pub fn timed_ask(name: Str, client: Str = "desk") -> (Text, Duration) {
  to_nearest_tenth(timed(() => ask(name, client)))
}

// Each line has a client of its own, so that several can wait at once. The pause isn't timed.
pub fn timed_command(line: Str, pause: Duration = 0s) -> (Text, Duration) {
  wait(pause)
  to_nearest_tenth(timed(() => command(line, client: line, limit: 20s)))
}

fn to_nearest_tenth(timing: (Text, Duration)) -> (Text, Duration) {
  (reply, took) = timing
  (reply, 100ms * ((took.ms() + 50) / 100))
}

// Sends SIGTERM, and returns the exit code and how long the stop took.
pub fn timed_stop() -> (Int, Duration) {
  since = scenarios.checkpoint()
  (_, took) = timed(send_sigterm)
  [exit_code] = since.exit_codes() else panic("it wasn't running")
  (exit_code, took)
}

// ## Common steps

// Has the resolver hold a name as 10.0.0.7.
pub fn learn(name: Str, ttl: Int = 60) {
  Directory.set(name, ttl, "10.0.0.7")
  expect ask(name) == "fresh {ttl - 1} is 10.0.0.7"
}

// Has the resolver learn the printer's address, which expires a minute later, and drops the link.
pub fn begin_outage() {
  learn("printer")
  Directory.set_silent(true)
}

// Expects the answer from `begin_outage` to be served until this long after its expiry.
pub fn expect_cap(cap: Duration) {
  move_clock(60s + cap - 3s)
  expect ask("printer") == "stale is 10.0.0.7"
  wait(2s)
  expect ask("printer") == "unavailable"
}

// Runs a scene in which these names have been held as 10.0.0.7 for 2.5 seconds, after one request
// each. They have since moved to 10.0.0.8, which the directory gives at once.
pub fn after_a_move(names: [Text] = ["a"], options: [Text] = [], ttl: Int = 3600, scene: fn()) {
  with_office(with_admin + options, () => {
    for name in names {
      learn(name, ttl)
      Directory.answer_after(0s, name, 3600, "10.0.0.8")
    }

    wait(2500ms)
    scene()
  })
}
