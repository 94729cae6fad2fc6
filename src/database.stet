// The tables, and the rules that the database keeps whichever route writes.
import server/db
import server/db_rules
import ./cut_off

pub type Migrations {}

// At startup the server runs any of these that it hasn't run before. To change a table, add a step
// at the end, and never edit one that has run.
pub Migrations is db.Schema {
  steps = [
    db.app_id("b9f9a111a55659a1"),
    db.step(
      "create_account",
      """
        create table account (
          name text primary key,
          role text not null check (role in ('engineer', 'compliance', 'admin')),
          token_hash bytea unique);
        create unique index account_spelling on account (lower(name));
        insert into account (name, role) values ('admin', 'admin')
        """,
    ),
    db.step(
      "create_feature",
      """
        create table feature (name text primary key, unit text);
        create unique index feature_spelling on feature (lower(name))
        """,
    ),
    // A variant's position counts from 0 in its family, so a parent's is lower than its children's.
    db.step(
      "create_variant",
      """
        create table variant (
          name text primary key,
          family text not null references variant,
          position integer not null,
          parent text,
          recorded_by text not null references account,
          recorded_at timestamptz not null default now(),
          unique (family, position),
          unique (family, name),
          foreign key (family, parent) references variant (family, name),
          check ((parent is null) = (position = 0)));
        create unique index variant_spelling on variant (lower(name));
        create table design_change (
          id bigserial primary key,
          variant text not null references variant,
          feature text not null references feature,
          value numeric(15, 6),
          note text,
          recorded_by text not null references account,
          recorded_at timestamptz not null default now());
        create index design_change_by_variant on design_change (variant)
        """,
    ),
    // A requirement's row says which of its revisions is in force.
    db.step(
      "create_requirement",
      """
        create table requirement (name text primary key, revision integer not null);
        create unique index requirement_spelling on requirement (lower(name));
        create table revision (
          name text not null references requirement,
          revision integer not null,
          title text not null,
          rule jsonb not null,
          recorded_by text not null references account,
          recorded_at timestamptz not null default now(),
          primary key (name, revision))
        """,
    ),
    // A report has a pass for each requirement that it's evidence for.
    db.step(
      "create_report",
      """
        create table report (
          name text primary key,
          filing_order bigserial,
          variant text not null references variant,
          note text,
          recorded_by text not null references account,
          recorded_at timestamptz not null default now());
        create unique index report_spelling on report (lower(name));
        create index report_by_variant on report (variant, name);
        create table pass (
          report text not null references report,
          requirement text not null references requirement,
          primary key (report, requirement));
        create index pass_by_requirement on pass (requirement)
        """,
    ),
    db.step(
      "create_approval",
      """
        create table approval (
          id bigserial primary key,
          variant text not null references variant,
          requirement text not null references requirement,
          report text,
          status text not null generated always as
            (case when report is null then 'reopened' else 'approved' end) stored,
          unique (variant, requirement),
          foreign key (report, requirement) references pass);
        create index approval_by_requirement on approval (requirement);
        create index approval_by_report on approval (report);
        create table approval_event (
          id bigserial primary key,
          approval bigint not null references approval,
          step text not null check (step in ('approved', 'moved', 'reopened')),
          report text references report,
          revision integer not null,
          reason text,
          recorded_by text not null references account,
          recorded_at timestamptz not null default now(),
          check ((report is null) = (step = 'reopened')));
        create index approval_event_by_approval on approval_event (approval)
        """,
    ),
    db.step(
      "create_withdrawal",
      """
        create table withdrawal (
          report text primary key references report,
          reason text not null,
          recorded_by text not null references account,
          recorded_at timestamptz not null default now())
        """,
    ),
    db_rules.always(
      "approval_has_standing_report",
      "approval",
      "not exists (select 1 from withdrawal where withdrawal.report = approval.report)",
    ),

    // The record only grows.
    db_rules.on_update("variant_is_final", "variant", "false"),
    db_rules.on_delete("variant_is_kept", "variant", "false"),
    db_rules.on_update("design_change_is_final", "design_change", "false"),
    db_rules.on_delete("design_change_is_kept", "design_change", "false"),
    db_rules.on_update("revision_is_final", "revision", "false"),
    db_rules.on_delete("revision_is_kept", "revision", "false"),
    db_rules.on_update("report_is_final", "report", "false"),
    db_rules.on_delete("report_is_kept", "report", "false"),
    db_rules.on_update("pass_is_final", "pass", "false"),
    db_rules.on_delete("pass_is_kept", "pass", "false"),
    db_rules.on_update("withdrawal_is_final", "withdrawal", "false"),
    db_rules.on_delete("withdrawal_is_kept", "withdrawal", "false"),
    db_rules.on_update("approval_event_is_final", "approval_event", "false"),
    db_rules.on_delete("approval_event_is_kept", "approval_event", "false"),

    // Nor can it be given another meaning, by editing what it refers to.
    db_rules.on_update("feature_is_final", "feature", "false"),
    db_rules.on_delete("feature_is_kept", "feature", "false"),
    db_rules.on_update(
      "approval_keeps_its_subject",
      "approval",
      "new.id = old.id and new.variant = old.variant and new.requirement = old.requirement",
    ),
    db_rules.on_delete("approval_is_kept", "approval", "false"),
    db_rules.always(
      "latest_revision_is_in_force",
      "requirement",
      """
        requirement.revision =
          (select max(filed.revision) from revision filed where filed.name = requirement.name)
        """,
    ),

    // No approval is left on a report that a correction or a revision has cut off.
    db.step(
      "index_variant_by_parent",
      "create index concurrently if not exists variant_by_parent on variant (parent)",
    ),
    db.step("create_has_cut_off_approval", cut_off.create_function),
    db.step("correction_cuts_off_no_approval", cut_off.check_corrections),
    db.step("revision_cuts_off_no_approval", cut_off.check_revisions),

    // A second token for this account would outlast a change of ADMIN_TOKEN.
    db.step(
      "admin_has_no_stored_token",
      """
        update account set token_hash = null where name = 'admin';
        alter table account add constraint admin_has_no_stored_token
          check (name <> 'admin' or token_hash is null)
        """,
    ),

    // This is null for a report that was filed before it was added.
    db.step("add_report_last_change", "alter table report add column last_change bigint"),

    // Failures are kept apart from passes, so an approval's foreign key can't refer to one. An
    // older build would borrow past them, so it mustn't start.
    db.step(
      "create_failure",
      """
        create table failure (
          report text not null references report,
          requirement text not null references requirement,
          primary key (report, requirement));
        create index failure_by_requirement on failure (requirement)
        """,
    ).block_rollback(),
    db_rules.on_update("failure_is_final", "failure", "false"),
    db_rules.on_delete("failure_is_kept", "failure", "false"),

    // These let a pass find its model's newest failure, however many reports that has.
    db.step(
      "add_report_has_failures",
      "alter table report add column has_failures boolean not null default false",
    ),
    db.step(
      "index_failed_report_by_variant",
      """
        create index concurrently if not exists failed_report_by_variant
        on report (variant, filing_order) where has_failures
        """,
    ),

    // No approval is left on a pass that a new failure blocks.
    db.step("failure_blocks_no_approval", cut_off.check_failures),

    // A write that names an account locks that row's keys until it commits, and Postgres counts
    // any column with a plain unique index as one. It doesn't if the index is partial.
    db.step(
      "token_hash_is_not_a_key",
      """
        create unique index account_by_token on account (token_hash) where token_hash is not null;
        alter table account drop constraint account_token_hash_key
        """,
    ),
  ]
}
