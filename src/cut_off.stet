// Has the database refuse a correction or a revision that leaves an approval on a report which no
// longer carries, and a failure that leaves one on a pass that it blocks. It shares no code with
// load, carry, blocking or recheck, so that it catches their slips.
//
// These are migrations, so never edit one. They're triggers and not db_rules, which would walk the
// ancestry again for each approval. They rely on writers being serializable. They raise the same
// SQLSTATE as db_rules, so that the caller gets a 500 and the log names the rule.

import sql

// Says whether a change to one of `features` separates an approval from its report, in the family
// of `base` and for one of the `wanted` requirements.
//
// A family can have half a million approvals, so it first tabulates each model's latest change to
// each feature, whether its own or inherited. An id of 0 means that there's none. A rule's `term`
// with no `kind` is an invalidating feature, and `offset 0` has each term looked up just once.
pub const create_function: Sql = """
  create function has_cut_off_approval(base text, features text[], wanted text[])
  returns boolean language plpgsql stable
  set jit = off set plan_cache_mode = force_custom_plan as $$
  declare
    change_ids bigint[][];
    millionths bigint[][];
  begin
    if cardinality(features) = 0 then return false; end if;

    with recursive own as not materialized (
      select name, parent, position, coalesce(
        (select jsonb_object_agg(feature, array[id, (value * 1000000)::bigint] order by id)
          from design_change where variant = variant.name and feature = any(features)),
        jsonb_build_object()) as changes
      from variant),
    design as (
        select name, position, changes from own where name = base
      union all
        select own.name, own.position, design.changes || own.changes
        from design join own on own.parent = design.name)
    select array_agg(ids order by position), array_agg(amounts order by position)
    into change_ids, millionths
    from design, lateral (
      select array_agg(coalesce((changes -> feature ->> 0)::bigint, 0) order by at) as ids,
        array_agg(coalesce((changes -> feature ->> 1)::bigint, 0) order by at) as amounts
      from unnest(features) with ordinality listed (feature, at)) latest;

    return exists (
      with borrowed as materialized (
        select requirement, array_agg(tested.position + 1) as sources,
          array_agg(model.position + 1) as models
        from variant model
          join approval on approval.variant = model.name
          join report on report.name = approval.report
          join variant tested on tested.name = report.variant
        where model.family = base and requirement = any(wanted) and tested.name <> model.name
        group by requirement)
      select from borrowed
        join requirement on requirement.name = borrowed.requirement
        join revision using (name, revision),
        lateral (
            select array_position(features, feature) as at, kind, "limit"
            from jsonb_to_recordset(rule -> 'tolerances') as (feature text, kind text, "limit" numeric)
          union all
            select array_position(features, feature), null, null
            from jsonb_array_elements_text(rule -> 'invalidated_by') feature
          offset 0) term
      where at is not null and exists (
        select from unnest(sources, models) pair (tested, model)
        where change_ids[tested][at] <> change_ids[model][at] and case
          when kind is null or change_ids[tested][at] = 0 then true
          when kind = 'absolute' then
            abs(millionths[model][at] - millionths[tested][at]) > "limit" * 1000000
          when kind = 'percent' then
            abs(millionths[model][at] - millionths[tested][at]) * 100
              > "limit" * abs(millionths[tested][at])
        end));
  end $$
  """

// The changes that a transaction adds to a variant are checked together, at the last of them. A
// variant that's added with them has no approvals yet.
pub const check_corrections: Sql = """
  create function check_correction() returns trigger language plpgsql as $$
  declare
    base text;
    features text[];
    last_id bigint;
  begin
    select family into base from variant where name = new.variant and recorded_at <> now();
    if not found then return null; end if;

    select array_agg(feature), max(id) into features, last_id
    from design_change where variant = new.variant and recorded_at = new.recorded_at;
    if new.id <> last_id then return null; end if;

    if has_cut_off_approval(base, features, array(select name from requirement)) then
      raise sqlstate '23R01' using constraint = tg_name, message = tg_name;
    end if;
    return null;
  end $$;
  create constraint trigger correction_cuts_off_no_approval after insert on design_change
  initially deferred for each row execute function check_correction()
  """

pub const check_revisions: Sql = """
  create function check_revision() returns trigger language plpgsql as $$
  declare
    base text;
    features text[] := array(
      select jsonb_array_elements_text(new.rule -> 'invalidated_by')
      union select jsonb_array_elements(new.rule -> 'tolerances') ->> 'feature');
  begin
    for base in
      select distinct family from approval join variant on variant.name = approval.variant
      where requirement = new.name and report is not null
    loop
      if has_cut_off_approval(base, features, array[new.name]) then
        raise sqlstate '23R01' using constraint = tg_name, message = tg_name;
      end if;
    end loop;
    return null;
  end $$;
  create constraint trigger revision_cuts_off_no_approval after insert on revision
  initially deferred for each row execute function check_revision()
  """

// An approval's report is on its own model or an ancestor, so positions say which of that and the
// failed model descends from the other.
pub const check_failures: Sql = """
  create function check_failure() returns trigger language plpgsql
  set jit = off set plan_cache_mode = force_custom_plan as $$
  declare
    failed record;
    model record;
    is_affected boolean[];
  begin
    select family, position, filing_order into failed
    from report join variant on variant.name = report.variant
    where report.name = new.report;

    is_affected[failed.position] := true;
    for model in
      select position, (select position from variant where name = child.parent) as parent
      from variant child where family = failed.family and position > failed.position
      order by position
    loop
      is_affected[model.position] := is_affected[model.parent];
    end loop;

    if exists (
      select from variant approved
        join approval on approval.variant = approved.name
        join report on report.name = approval.report
        join variant tested on tested.name = report.variant
      where approved.family = failed.family and is_affected[approved.position]
        and requirement = new.requirement
        and (tested.position, filing_order) < (failed.position, failed.filing_order)
    ) then
      raise sqlstate '23R01' using constraint = tg_name, message = tg_name;
    end if;
    return null;
  end $$;
  create constraint trigger failure_blocks_no_approval after insert on failure
  initially deferred for each row execute function check_failure()
  """
