// The tables, and the rules that the database itself keeps.
import server/db
import server/db_rules
import server/idempotency_sql
import server/tables

pub type Migrations {}

// At startup the server runs any of these steps that it hasn't run before. To change a table, add a
// step at the end, and never edit one that has run.
pub Migrations is db.Schema {
  plain = tables.plain([
    "series", "observation", "series_input", "splice", "draft", "draft_row", "publication", "flag",
    "last_vintage", "vintage", "revision", "relink", "suggestion_check",
  ])

  steps = [
    db.app_id("11ad436a2b9311fa"),
    idempotency_sql.create_table,
    db.step(
      "create_account",
      """
        create table account (
          id bigserial primary key,
          name text not null,
          role text not null,
          token_hash bytea unique);
        insert into account (name, role) values ('admin', 'admin')
        """,
    ),
    db.step(
      "create_series",
      """
        create table series (
          code text collate "C" primary key,
          title text not null,
          unit text not null,
          frequency text not null check (frequency in ('annual', 'quarterly', 'monthly')),
          kind text not null check (kind in ('original', 'joined', 'formula')))
        """,
    ),
    db.step(
      "create_observation",
      """
        create table observation (
          series text collate "C" not null references series,
          period text collate "C" not null,
          value numeric not null,
          primary key (series, period))
        """,
    ),
    db_rules.on_update("observation_never_changes", "observation", "false"),
    db_rules.on_delete("observation_is_kept", "observation", "false"),
    db.step(
      "create_splice",
      """
        alter table series add joined_into text collate "C" references series;
        create table series_input (
          series text collate "C" not null references series,
          input text collate "C" not null references series,
          primary key (series, input));
        create index series_input_by_input on series_input (input);
        create table splice (
          joined text collate "C" primary key references series,
          older text collate "C" not null references series,
          successor text collate "C" not null references series,
          factor text not null,
          overlap text[] not null,
          old_total text,
          successor_total text,
          made_by text not null,
          made_at timestamptz not null default now())
        """,
    ),
    db_rules.on_update("series_is_spliced_once", "series", "old.joined_into is null"),
    db_rules.on_update("splice_never_changes", "splice", "false"),
    db_rules.on_delete("splice_is_kept", "splice", "false"),
    db.step(
      "add_formulas",
      """
        alter table series add expression text;
        alter table series add check ((kind = 'formula') = (expression is not null))
        """,
    ),
    db.step(
      "create_draft",
      """
        create table draft (
          id bigserial primary key,
          title text not null,
          first_period text not null,
          last_period text not null);
        create table draft_row (
          draft bigint not null references draft on delete cascade,
          position bigint not null,
          label text not null,
          series text collate "C" not null references series,
          alert_above numeric,
          alert_below numeric,
          primary key (draft, position));
        create index draft_row_by_series on draft_row (series)
        """,
    ),
    db.step(
      "create_publication",
      """
        create table publication (
          id bigserial primary key,
          title text not null,
          document text not null,
          published_by text not null,
          published_at timestamptz not null default now())
        """,
    ),
    db_rules.on_update("publication_never_changes", "publication", "false"),
    db_rules.on_delete("publication_is_kept", "publication", "false"),
    db_rules.always(
      "input_is_current",
      "series_input",
      """
        not exists (select 1 from series source
          where source.code = series_input.input and source.joined_into <> series_input.series)
        """,
    ),
    db_rules.always(
      "draft_reads_current_series",
      "draft_row",
      """
        not exists (select 1 from series source
          where source.code = draft_row.series and source.joined_into is not null)
        """,
    ),
    db.step(
      "create_flag",
      """
        create table flag (
          id bigserial primary key,
          splice text collate "C" not null references splice,
          formula text collate "C" references series,
          draft bigint references draft on delete cascade,
          kind text not null,
          place text not null,
          threshold text,
          multiply_by text,
          suggested text,
          reviewed_by text,
          reviewed_at timestamptz,
          note text,
          check ((formula is null) <> (draft is null)));
        create index flag_by_splice on flag (splice, id);
        create index flag_by_formula on flag (formula);
        create index flag_by_draft on flag (draft)
        """,
    ),
    // A stored token would outlive a change of ADMIN_TOKEN.
    db.step(
      "first_admin_has_no_stored_token",
      """
        update account set token_hash = null where id = 1;
        alter table account add constraint first_admin_has_no_stored_token
          check (id <> 1 or token_hash is null)
        """,
    ),
    db.step("add_flag_series", `alter table flag add series text collate "C" references series`),
    // Earlier builds suggested zero, and left a suggestion on offer after a later splice.
    db.step(
      "withdraw_misleading_suggestions",
      """
        update flag set suggested = null
        from (
          select id, last_value(splice) over (
            partition by formula, draft order by id
            rows between unbounded preceding and unbounded following) as splice
          from flag) latest
        where latest.id = flag.id and flag.reviewed_at is null and flag.suggested is not null
          and (flag.suggested = '0' or flag.splice <> latest.splice)
        """,
    ),
    db.step(
      "create_vintage",
      """
        create table last_vintage (id bigint not null);
        insert into last_vintage values (0);
        create table vintage (
          id bigint primary key,
          series text collate "C" not null references series,
          change_count bigint not null,
          made_by text not null,
          made_at timestamptz not null default now());
        create index vintage_by_series on vintage (series, id)
        """,
    ),
    db_rules.on_update("vintage_never_changes", "vintage", "false"),
    db_rules.on_delete("vintage_is_kept", "vintage", "false"),
    // With no default, an earlier build that's still serving can't add to vintage 0.
    db.step(
      "add_observation_vintage",
      """
        alter table observation add vintage bigint not null default 0;
        alter table observation alter vintage drop default
        """,
    ),
    db.step(
      "create_revision",
      """
        alter table vintage add reason text;
        create table revision (
          series text collate "C" not null,
          period text collate "C" not null,
          vintage bigint not null references vintage,
          previous numeric not null,
          value numeric not null,
          primary key (series, period, vintage),
          foreign key (series, period) references observation)
        """,
    ),
    db_rules.on_update("revision_never_changes", "revision", "false"),
    db_rules.on_delete("revision_is_kept", "revision", "false"),
    // An earlier build would publish a table that such a flag holds back, so it must not start.
    db.step(
      "add_flags_on_factors",
      """
        alter table flag drop constraint flag_check;
        alter table flag add constraint flag_check check (
          num_nonnulls(formula, draft) = case when kind in ('stale_factor', 'relinked') then 0 else 1 end);
        create index flag_on_factor on flag (splice) where formula is null and draft is null
        """,
    ).block_rollback(),
    db.step(
      "create_relink",
      """
        create table relink (
          splice text collate "C" not null references splice,
          vintage bigint not null references vintage,
          previous text not null,
          factor text not null,
          overlap text[] not null,
          old_total text,
          successor_total text,
          primary key (splice, vintage))
        """,
    ),
    db_rules.on_update("relink_never_changes", "relink", "false"),
    db_rules.on_delete("relink_is_kept", "relink", "false"),
    // A withdrawal has no `value`, and the revision that follows it has no `previous`. An earlier
    // build can't read either.
    db.step(
      "add_withdrawals",
      """
        alter table revision alter previous drop not null, alter value drop not null,
          add check (previous is not null or value is not null)
        """,
    ).block_rollback(),
    // An earlier build can't read such a flag.
    db.step(
      "add_doubtful_factors",
      """
        alter table flag drop constraint flag_check;
        alter table flag add constraint flag_check check (num_nonnulls(formula, draft)
          = case when kind in ('stale_factor', 'doubtful_factor', 'relinked') then 0 else 1 end)
        """,
    ).block_rollback(),
    // The row asks for `upgrade.check_suggestions`, which deletes it.
    db.step(
      "create_suggestion_check",
      """
        create table suggestion_check (is_due boolean not null);
        insert into suggestion_check values (true)
        """,
    ),
  ]
}
