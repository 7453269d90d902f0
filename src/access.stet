// Who is calling, and what each kind of caller may do. A handler's first parameter is one of the
// `check` types here.
import codec
import error
import settings
import server/auth
import server/config
import server/http { SignedIn }
import server/verbs { NoDatabase }
import ./state { Account, database }

// Officers run the scheme, auditors read it, and feeds report what clerks did in other systems.
type Role = clerk | feed | auditor | officer

// Callers of different roles may share a name, so an id has both.
fn Role.caller_id(self, name: Str) -> Text { "{@name}:{name}" }

// The tokens that come from settings, so that no caller can grant or withdraw one.
pub type Tokens { officers: config.Tokens, auditors: config.Tokens, feeds: config.Tokens }

pub fn Tokens.from_settings() -> Tokens {
  officers = config.tokens_from_env("OFFICER_TOKENS")
  auditors = config.tokens_from_env("AUDITOR_TOKENS")
  if auditors.overlaps(officers) {
    fail settings.invalid("AUDITOR_TOKENS", "shares a token with another role")
  }

  feeds = config.tokens_from_env("FEED_TOKENS")
  if feeds.names().is_empty() { fail settings.invalid("FEED_TOKENS", "needs a feed") }
  if feeds.overlaps(officers) or feeds.overlaps(auditors) {
    fail settings.invalid("FEED_TOKENS", "shares a token with another role")
  }

  Tokens { officers, auditors, feeds }
}

// Main gives this to the handlers.
pub type FeedsWithTokens { pub readonly ids: List<Text> }

pub fn Tokens.feed_ids(self) -> FeedsWithTokens {
  FeedsWithTokens { ids: @feeds.names().map(name => Role.feed.caller_id(name)) }
}

pub fn feeds_with_tokens() -> List<Text> { settings.Given<FeedsWithTokens>.get().ids }
pub fn is_feed_id(id: Str) -> Bool { id.starts_with(Role.feed.caller_id("")) }

pub fn sign_in(tokens: Tokens, request: http.SignInRequest) -> auth.SignIn<Text> {
  sign_in_as(:officer, tokens.officers, request)
    else sign_in_as(:auditor, tokens.auditors, request)
    else sign_in_as(:feed, tokens.feeds, request)
    else sign_in_as_clerk(request)
}

fn sign_in_as_clerk(request: http.SignInRequest) -> auth.SignIn<Text> {
  auth.by_hash(request.bearer(), hash => {
    (clerk, _) =
      database.state().key_hashes.find(it => it.hash, codec.hex(hash)) else return :unknown
    :found(Role.clerk.caller_id(clerk), Int(Role.clerk))
  })
}

fn sign_in_as(
  role: Role,
  tokens: config.Tokens,
  request: http.SignInRequest,
) -> auth.SignIn<Text>? {
  verified = try auth.verify_token(request.bearer(), tokens)
  auth.by_proof_lookup(verified, found => :found(role.caller_id(found.subject), Int(role)))
}

fn permit(by: SignedIn<Text>, allowed: [Role]) {
  if not allowed.any(role => Int(role) == by.role) {
    fail error.forbidden("Your role doesn't allow this.", code: "wrong_role")
  }
}

pub check Officer { pub by: SignedIn<Text> }

pub Officer is verbs.Caller<Text> {
  checks = ["officer"]
  fn admit(take by: SignedIn<Text>, _given: (), edit _tx: NoDatabase) -> Officer {
    permit(by, [:officer])
    Officer { by }
  }
}

// An officer or an auditor, who may read everything.
pub check Overseer {}

pub Overseer is verbs.Caller<Text> {
  checks = ["officer or auditor"]
  may_write = false
  fn admit(take by: SignedIn<Text>, _given: (), edit _tx: NoDatabase) -> Overseer {
    permit(by, [:officer, :auditor])
    Overseer {}
  }
}

pub check Feed { pub by: SignedIn<Text> }

pub Feed is verbs.Caller<Text> {
  checks = ["feed"]
  fn admit(take by: SignedIn<Text>, _given: (), edit _tx: NoDatabase) -> Feed {
    permit(by, [:feed])
    Feed { by }
  }
}

// Someone who may see the rights of the clerk in the path. Feeds may, so that other systems can
// enforce those rights. A clerk may see only their own.
pub check RightsReader { pub readonly clerk: Text }

pub data OfClerk { id: Text }

pub RightsReader is verbs.Caller<Text> {
  checks = ["not another clerk"]
  may_write = false
  fn admit(take by: SignedIn<Text>, given: OfClerk, edit _tx: NoDatabase) -> RightsReader {
    if by.id != Role.clerk.caller_id(given.id) { permit(by, [:officer, :auditor, :feed]) }
    RightsReader { clerk: given.id }
  }
}

// `id` is the clerk's code. They may be away, so a handler still has to look at their rights.
pub check SignedInClerk { pub by: SignedIn<Text>, pub readonly id: Text }

pub SignedInClerk is verbs.Caller<Text> {
  checks = ["clerk"]
  fn admit(take by: SignedIn<Text>, _given: (), edit _tx: NoDatabase) -> SignedInClerk {
    permit(by, [:clerk])
    as_clerk(by) else panic("a clerk's id begins with their role")
  }
}

fn as_clerk(take by: SignedIn<Text>) -> SignedInClerk? {
  id: Text = try by.id.strip_prefix(Role.clerk.caller_id(""))
  SignedInClerk { by, id }
}

// An officer, an auditor or a clerk.
pub check BooksReader { pub readonly clerk: SignedInClerk? }

pub BooksReader is verbs.Caller<Text> {
  checks = ["not a feed"]
  fn admit(take by: SignedIn<Text>, _given: (), edit _tx: NoDatabase) -> BooksReader {
    permit(by, [:officer, :auditor, :clerk])
    BooksReader { clerk: as_clerk(by) }
  }
}

// A clerk sees an account's payments only while they hold one of its rights.
pub fn BooksReader.permit(self, account: Account) {
  clerk = @clerk?.id else return
  if account.entering.holder != clerk and account.checking.holder != clerk {
    fail error.forbidden("You hold no right on this account.", code: "no_right")
  }
}
