# The distributors' service
Both distributors offer these three calls, each at its own address and with its own bearer token. A
*notice* asks for one recording to be withdrawn or reinstated in one country. The worker chooses its
id, a random UUID.

| Call | What it does |
|-|-|
| `PUT /notices/ID` | Files the notice, unless the distributor already knows the id. The body is `{"action":"withdraw","recording":"GBAYE2700001","country":"DE"}`, or the same with `"reinstate"`. |
| `GET /notices/ID` | Only asks for the status. |
| `POST /notices/ID/cancel` | Cancels the notice, unless it's too late. An id that the distributor has never seen is recorded as canceled, so that its `PUT` does nothing if it turns up later. |

Each is answered with a 2xx and `{"id":"ID","status":"pending"}`.

| Status | Meaning |
|-|-|
| `unknown` | The distributor hasn't seen this id. |
| `pending` | It's passing the notice on to its stores. |
| `done` | Every store has acted on it. Withdrawing what isn't on sale is `done` too. |
| `canceled` | It had no effect, and never will. |
| `rejected` | The same, by the distributor's choice. The answer may have a `"reason"`, which is a string or null. |

The last three *settle* the notice. The worker relies on one promise: **a distributor remembers each
id, never changes a settled status, and never acts on a settled notice.** It makes no assumption
about how late a request can arrive.

Any other response counts as no answer. If it has a `Retry-After`, the worker leaves that distributor
alone for so long, up to an hour. The header can only be seen in a response that's whole, or has a
4xx or 5xx status.
