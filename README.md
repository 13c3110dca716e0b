# lockpause

Runs a background job on Linux, and suspends it on request at a moment when it holds none of the
file locks that urgent work will need.

For each check, it stops every process of the job and reads their locks from /proc. If one is in
the way, it lets the job run for a few milliseconds and checks again. Requests may overlap, and the
job stays paused until every granted one is released or expires.

## Try it

    stet build -o tmp/lockpause && PATH=$PWD/tmp:$PATH && cd "$(mktemp -d)"

    # An indexer that holds map.db for 90% of the time.
    lockpause run -s job.sock sh -c 'while :; do flock map.db sleep 0.9; sleep 0.1; done' &
    sleep 0.2

    id=$(lockpause pause -s job.sock --wait 5s --hold 60s map.db)
    flock -n map.db echo planning routes
    lockpause status -s job.sock
    lockpause release -s job.sock "$id"
    kill $!

`pause` prints the pause's id, and says on standard error what it waited for:

    granted after 708ms
      702ms /srv/map.db: exclusive flock held by sleep (pid 4182)

`status` adds up that waiting for each lock, and so does `run` when the job ends. Name a file with
`--shared` if you'll only lock it for reading. `--help` has the other options.

`pause`, `release` and `status` exit with 0 on success, 1 if the pause was refused or is no longer
held, 2 for a mistake in the request, and 3 if the wrapper can't be reached. `run` exits as the job
does, or with 126 or 127 if it can't be started, or 125 if the wrapper itself fails.

## From a program

Connect to the socket, send one line of JSON, and keep the connection open in both directions until
the reply's line arrives. The commands print the same replies with `--json`.

| Call | Reply's `type` |
|-|-|
| `{"type":"pause","files":[{"path":"/srv/map.db","mode":"exclusive"}],"wait_ms":5000,"hold_ms":60000}` | `granted` with `id`, or `refused` with `reason`. Both have `waited_ms` and `waits` |
| `{"type":"release","id":7}` | `released` or `not_held` |
| `{"type":"status"}` | `status`, with `granted`, `waiting` and `totals` |
| anything else | `invalid`, with `message` |

A `reason` is `timed_out`, `paused_for_others` or `job_ended`. Whoever may write to the socket can
pause the job and release any pause, so set its folder's permissions and the umask to suit.

## What it sees

The job is the command and all its descendants, including daemons. Its locks are flock, POSIX and
OFD locks, and leases. The kernel needs `CONFIG_PROC_CHILDREN`, as the usual distributions have.

- A job with a process that can't be stopped or read, as under sudo or a debugger, isn't paused.
  Requests are refused, and say why.
- A file whose mere existence is the lock, such as git's index.lock, isn't a lock to the kernel.
- A lock that has outlived all of the job's descriptors, as in a memory mapping, can be missed. Only
  /proc/locks ties it to the job, and only if it's an flock whose taker is still alive. That table
  can skip a line while it's changing, and may give another device on btrfs or overlayfs.

## What's proved, and what's tested

NOTES.md lists the rules. These parts of them are proved:

- A freeze succeeds only if each thread of each process that it returns was seen stopped or exited.
  Locks are read only after such a freeze, and each grant rests on the check just made.
- A check grants a request only if the job was frozen, its files could be looked up, and none of the
  locks that were found conflicts with them. It leaves no such request waiting.
- A request isn't refused as overdue before its wait is over.
- Adding, granting or withdrawing a request, or refusing an overdue one, ends no grant. A release
  ends only the grant with that id, and expiry only those whose time is up. A grant is revoked only
  if the job was found frozen and unsafe for it.
- A step of the supervisor that ends with a grant in force has sent no SIGCONT. One that ends with
  none leaves no process on its list of those to continue.

The rest is only tested: finding every process and lock, parsing /proc, that a thaw reaches every
process, that deadlines are met on time, the reported waits, signals, the socket and the commands.
Tests in src/ use a fake kernel whose job forks and exits between any two calls. The scripts in
test/ need Python 3. They run real jobs with each kind of lock, callers that act at once, and a job
of 1,000 processes, for which a check takes about 0.2 s. A small job is paused in about 10 ms.
