// A late batch is accepted when it rewrites as much history as any can. Every component has flapped
// each second for 15 minutes, and another location then says that they were failing all along.
import ./built
import ./large { Batch }

fn main() {
  // The past runs a little ahead, since it takes time to save.
  created = Clock.now().seconds() - 800
  past = List.filled_by(900, turn => {
    Batch { location: "paris", at: created + turn, passed: turn % 2 == 0 }
  })

  large.save_past(created, fresh_seconds: 3600, past)
  server = built.start()

  // It follows a pass, and is still in time on a slow machine.
  dated = created + 1 + max(Clock.now().seconds() - 860 - created, 0).round_up(2)
  large.send_batch(built.probe("oslo"), dated, failures: large.component_count)
  large.check_down_since(dated)
  built.stop(server)
}
