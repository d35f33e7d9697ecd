// The folder that --state names, and where each file is in it.
import error
import io
import system
import ./distributors { DistributorId }

pub type StateFolder { path: Path }

pub fn StateFolder.new(path: Path) -> StateFolder { StateFolder { path } }

pub fn StateFolder.ledger_path(self, distributor: Str) -> Path { "{@path}/{distributor}.ledger" }
pub fn StateFolder.alive_path(self, distributor: Str) -> Path { "{@path}/{distributor}.alive" }
pub fn StateFolder.approvals_path(self) -> Path { "{@path}/approvals" }
fn StateFolder.lock_path(self) -> Path { "{@path}/lock" }

pub fn StateFolder.ledger_paths(self) -> List<Path> {
  DistributorId.all.map(id => @ledger_path(id.name))
}

pub fn StateFolder.make(self) { io.make_folders(@path) }

// Call this before `lock`, which would make a file in a mistyped folder.
pub fn StateFolder.check_ledgers_exist(self) {
  missing = @ledger_paths().filter(path => not io.exists(path))
  if missing.is_empty() { return }
  names = system.unquoted_line(missing.map(path => "{path.display()}").join(" or "))
  fail error.other("can't find {names}. Check --state, and only use `init` for a first start")
}

// The lock is on the folder, since anyone can remove a file in it. Earlier releases only lock the
// file, so that's taken too. It comes second, so that a command that's refused doesn't make it.
pub fn StateFolder.lock(self) -> (io.Lock, io.Lock) {
  (io.lock("{@path}/", 0s), io.lock(@lock_path(), 0s)) catch io.Error { reason: :busy, .. } {
    fail error.other("another worker is using {@path.display()}")
  }
}
