// The tables, and the rules that the database keeps whichever route or program writes to it.
//
// The steps below are a history, and some undo others. These are the rules in force, under the
// names that a refused write gives, apart from the plain keys and checks in each `create table`.
// Keep this list up to date as you add steps.
//
// Files:
// - shares_fit: a file's shares come to at most 100.
// - files_are_kept, files_keep_their_numbers: no file is deleted or renumbered.
// - only_supervisors_restore_files: a closed or merged file's row changes only as a supervisor
//   approves bringing it back. It may end closed, but not merged or as opened in error.
// - only_open_files_change_nominees: its nominees change only along with its row.
// - survivors_are_not_errors, new_survivors_are_not_errors: no write closes a file as opened in
//   error while it has a duplicate.
//
// Decisions:
// - decided_by_someone, decided_by_another: an approved or rejected proposal says who decided it,
//   and that isn't its author.
// - no_writer_ever_approves: it isn't approved by anyone whom its history shows writing it.
// - not_approved_by_writer, writers_change_by_resubmitting: nor by its last writer, in `writer_id`,
//   who changes only when its author resubmits it.
// - decisions_stay_final: an approved, rejected or withdrawn proposal never changes.
//
// Plans:
// - rewrites_need_a_new_revision, plans_change_with_the_revision: a proposal's changes and its plan
//   are only replaced along with a higher revision.
// - proposals_wait_on_live_values, approvals_apply_whole, approvals_leave_nothing_stale: a new or
//   resubmitted proposal relies on the live values. An approval leaves the records with every value
//   in its plan, and no proposal waiting on an old one. These three are in the step
//   proposals_agree_with_the_records.
//
// Handovers and the history:
// - rewrites_need_a_new_revision, handovers_change_no_plan: a handover alters only the author.
// - handovers_are_in_the_history: an author changes only as the last `handed_over` entry says.
// - history_never_changes, history_is_kept: no entry is changed or deleted.
import server/db
import server/db_rules
import server/idempotency_sql

pub type Migrations {}

// At startup the server runs any of these that it hasn't run before. To change a table, add a step
// at the end, and never edit one that has run.
pub Migrations is db.Schema {
  steps = [
    // Another app has another id, so neither starts on the other's database.
    db.app_id("93a242b80489d755"),
    idempotency_sql.create_table,
    db.step(
      "create_account",
      """
        create table account (
          id bigserial primary key,
          name text not null,
          role text not null check (role in ('clerk', 'officer', 'supervisor')),
          token_hash bytea unique)
        """,
    ),
    db.step(
      "create_village",
      "create table village (id bigserial primary key, name text not null unique)",
    ),
    db.step(
      "create_files",
      """
        create table pension_file (
          number text primary key,
          name text not null,
          born_on date not null,
          village_id bigint not null references village,
          close_reason text,
          merged_into text references pension_file check (merged_into <> number),
          check (close_reason is null or merged_into is null));
        create index file_by_village on pension_file (village_id, number);
        create table nominee (
          file_number text not null references pension_file,
          id_number text not null,
          name text not null,
          relation text not null,
          share integer not null check (share between 1 and 100),
          primary key (file_number, id_number))
        """,
    ),
    db_rules.always(
      "shares_fit",
      "pension_file",
      "(select coalesce(sum(share), 0) from nominee where file_number = pension_file.number) <= 100",
    ),
    // Dropped below, for only_supervisors_restore_files.
    db_rules.on_update(
      "only_open_files_change",
      "pension_file",
      "old.close_reason is null and old.merged_into is null",
    ),
    // A reliance has no foreign key to its file, since it may rely on there being none.
    db.step(
      "create_proposals",
      """
        create table proposal (
          id bigserial primary key,
          author_id bigint not null references account,
          state text not null
            check (state in ('waiting', 'returned', 'approved', 'rejected', 'withdrawn')),
          revision bigint not null,
          changes jsonb not null,
          destinations bigint[] not null,
          return_reasons jsonb not null,
          decided_by bigint references account,
          proposed_at timestamptz not null default now(),
          constraint decided_by_another check (decided_by <> author_id),
          constraint decided_by_someone
            check ((state in ('approved', 'rejected')) = (decided_by is not null)));
        create index proposal_by_state on proposal (state, id);
        create index proposal_by_author on proposal (author_id, id);
        create table reliance (
          proposal_id bigint not null references proposal,
          file_number text not null,
          field text not null,
          was jsonb,
          becomes jsonb,
          primary key (proposal_id, file_number, field));
        create index reliance_by_file on reliance (file_number, field)
        """,
    ),
    // Dropped below, for decisions_stay_final.
    db_rules.on_update(
      "decisions_are_final",
      "proposal",
      "old.state in ('waiting', 'returned') and new.author_id = old.author_id",
    ),
    db.step(
      "create_history",
      """
        create table history (
          id bigserial primary key,
          proposal_id bigint not null references proposal,
          at timestamptz not null default now(),
          action text not null,
          actor bigint not null references account,
          cause bigint references proposal,
          revision bigint not null,
          changes jsonb not null,
          return_reasons jsonb not null);
        create index history_by_proposal on history (proposal_id, id)
        """,
    ),
    db.step("add_history_note", "alter table history add note text"),
    // A proposal is in the village that each of its files is in now, and any that it sends one to.
    db.step(
      "create_backlog",
      """
        create view backlog as
          select file.village_id, proposal.id as proposal_id, proposal.state, proposal.proposed_at
          from proposal
            join reliance on reliance.proposal_id = proposal.id
            join pension_file file on file.number = reliance.file_number
          where proposal.state in ('waiting', 'returned')
          union
          select village_id, id, state, proposed_at from proposal, unnest(destinations) village_id
          where state in ('waiting', 'returned')
        """,
    ),
    db_rules.on_delete("files_are_kept", "pension_file", "false"),
    db_rules.on_update("files_keep_their_numbers", "pension_file", "new.number = old.number"),
    // An approval may change a file's nominees as it closes it, which a step from db_rules can't
    // tell from a later change. `xmin` is the transaction that last wrote a row, so this asks that
    // the file's own row was written too.
    db.step(
      "only_open_files_change_nominees",
      """
        create function check_nominees_can_change() returns trigger language plpgsql as $$
        begin
          if exists (
            select from (
              select close_reason, merged_into, xmin as writer from pension_file
              where number in (old.file_number, new.file_number) for share) file
            where num_nonnulls(close_reason, merged_into) > 0
              and writer <> pg_current_xact_id()::xid
          ) then
            raise check_violation using constraint = tg_name;
          end if;
          return null;
        end $$;
        create trigger only_open_files_change_nominees after insert or update or delete on nominee
          for each row execute function check_nominees_can_change()
        """,
    ),
    // Dropped below, for rewrites_need_a_new_revision.
    db_rules.on_update(
      "rewrites_raise_the_revision",
      "proposal",
      """
        case when new.state = 'waiting' then new.revision > old.revision
        else new.revision = old.revision and new.changes = old.changes end
        """,
    ),
    // A plan is only written in a transaction that writes its proposal as waiting. By
    // rewrites_need_a_new_revision, that's a new revision or a handover, and
    // handovers_change_no_plan rules out the second.
    db.step(
      "plans_change_with_the_revision",
      """
        create function check_plan_can_change() returns trigger language plpgsql as $$
        begin
          if exists (
            select from proposal where id in (old.proposal_id, new.proposal_id)
              and (state <> 'waiting' or xmin <> pg_current_xact_id()::xid)
          ) then
            raise check_violation using constraint = tg_name;
          end if;
          return null;
        end $$;
        create trigger plans_change_with_the_revision after insert or update or delete on reliance
          for each row execute function check_plan_can_change()
        """,
    ),
    // `live_value` is a field's value in the JSON of a records.Value, or null if there's no such
    // file. This checks each write of a proposal, and not of a file, so an edit behind the
    // service's back is still accepted, and is found when an officer tries to approve what it
    // upset. A redirected proposal's new plan isn't compared with the records, since reading all of
    // their files again adds 2 s to the largest approval.
    db.step(
      "proposals_agree_with_the_records",
      """
        create function live_value(wanted text, field text) returns jsonb language plpgsql stable as $$
        begin
          return (
            select jsonb_build_object(field, case field
              when 'status' then case
                when merged_into is not null then jsonb_build_object('merged_into', merged_into)
                when close_reason is not null then jsonb_build_object('closed', close_reason)
                else '"open"' end
              when 'pensioner' then jsonb_build_object('name', name, 'born_on', born_on)
              when 'village' then to_jsonb(village_id)
              when 'nominees' then (
                select coalesce(jsonb_agg(
                  jsonb_build_object('id_number', id_number, 'name', nominee.name,
                    'relation', relation, 'share', share)
                  order by id_number collate "C"), '[]')
                from nominee where file_number = wanted)
              end)
            from pension_file where number = wanted);
        end $$;

        create function check_proposal_against_records() returns trigger language plpgsql as $$
        begin
          if new.state = 'waiting' and old.state is distinct from 'waiting' and exists (
            select from reliance
            where proposal_id = new.id and was is distinct from live_value(file_number, field)
          ) then
            raise check_violation using constraint = 'proposals_wait_on_live_values';
          end if;

          if new.state = 'approved' and exists (
            select from reliance where proposal_id = new.id
              and coalesce(becomes, was) is distinct from live_value(file_number, field)
          ) then
            raise check_violation using constraint = 'approvals_apply_whole';
          end if;

          if new.state = 'approved' and exists (
            select from reliance changed
              join reliance other using (file_number, field)
              join proposal on proposal.id = other.proposal_id
            where changed.proposal_id = new.id and changed.becomes is not null
              and proposal.state = 'waiting' and other.was is distinct from changed.becomes
          ) then
            raise check_violation using constraint = 'approvals_leave_nothing_stale';
          end if;

          return null;
        end $$;
        create constraint trigger proposals_agree_with_the_records after insert or update on proposal
          initially deferred for each row execute function check_proposal_against_records()
        """,
    ),
    db.step(
      "index_file_by_survivor",
      """
        create index concurrently if not exists file_by_survivor on pension_file (merged_into)
        where merged_into is not null
        """,
    ),
    // These check a write, and not every row, since a file may already have been closed that way. A
    // proposal can open a file and close it, which is one insert.
    db_rules.on_update(
      "survivors_are_not_errors",
      "pension_file",
      """
        new.close_reason is distinct from 'opened_in_error'
        or not exists (select from pension_file other where other.merged_into = new.number)
        """,
    ),
    db_rules.on_insert(
      "new_survivors_are_not_errors",
      "pension_file",
      """
        new.close_reason is distinct from 'opened_in_error'
        or not exists (select from pension_file other where other.merged_into = new.number)
        """,
    ),
    // The trigger is in force, and restored_files_can_close_again replaces its function.
    db.step(
      "only_supervisors_restore_files",
      """
        create function check_file_can_come_back() returns trigger language plpgsql as $$
        begin
          if num_nonnulls(new.close_reason, new.merged_into) > 0 or not exists (
            select from reliance
              join proposal on proposal.id = proposal_id
              join account on account.id = decided_by
            where file_number = new.number and field = 'status' and becomes ->> 'status' = 'open'
              and state = 'approved' and proposal.xmin = pg_current_xact_id()::xid
              and account.role = 'supervisor'
          ) then
            raise check_violation using constraint = tg_name;
          end if;
          return null;
        end $$;
        create constraint trigger only_supervisors_restore_files after update on pension_file
          initially deferred for each row when (num_nonnulls(old.close_reason, old.merged_into) > 0)
          execute function check_file_can_come_back()
        """,
    ),
    db_rules.drop("only_open_files_change"),
    // `writer_id` is the last of a proposal's writers (see src/history). Where it's null, the row
    // is older than the column, and that's its author.
    db.step(
      "add_proposal_writer",
      """
        alter table proposal add writer_id bigint references account,
          add constraint not_approved_by_writer check (state <> 'approved' or decided_by <> writer_id)
        """,
    ),
    db_rules.on_update(
      "writers_change_by_resubmitting",
      "proposal",
      """
        coalesce(new.writer_id, new.author_id) = case
          when old.state = 'returned' and new.state = 'waiting' then old.author_id
          else coalesce(old.writer_id, old.author_id) end
        """,
    ),
    db.step(
      "add_history_handover",
      "alter table history add from_id bigint references account, add to_id bigint references account",
    ),
    db_rules.on_update("decisions_stay_final", "proposal", "old.state in ('waiting', 'returned')"),
    // A handover keeps the revision, so it may alter nothing but the author. Any other proposal
    // that's written as waiting has to be read again, and no other write alters what it says.
    db_rules.on_update(
      "rewrites_need_a_new_revision",
      "proposal",
      """
        case when new.author_id <> old.author_id then
          (new.state, new.revision, new.changes, new.destinations, new.return_reasons, new.proposed_at)
          = (old.state, old.revision, old.changes, old.destinations, old.return_reasons, old.proposed_at)
        when new.state = 'waiting' then new.revision > old.revision
        else new.revision = old.revision and new.changes = old.changes end
        """,
    ),
    db_rules.drop("decisions_are_final"),
    db_rules.drop("rewrites_raise_the_revision"),
    // plans_change_with_the_revision takes any write of a waiting proposal for a new revision,
    // which a handover isn't. So a handover leaves a mark that lasts until its transaction ends.
    db.step(
      "handovers_change_no_plan",
      """
        create function mark_handover() returns trigger language plpgsql as $$
        begin
          perform set_config('office.has_handed_over', 'yes', true);
          return new;
        end $$;
        create trigger mark_handover before update on proposal
          for each row when (new.author_id <> old.author_id) execute function mark_handover();

        create function refuse_write() returns trigger language plpgsql as $$
        begin
          raise check_violation using constraint = tg_name;
        end $$;
        create trigger handovers_change_no_plan after insert or update or delete on reliance
          for each statement when (current_setting('office.has_handed_over', true) = 'yes')
          execute function refuse_write()
        """,
    ),
    // The last handover's entry names the author, so an old entry won't do for a new handover.
    db_rules.on_update(
      "handovers_are_in_the_history",
      "proposal",
      """
        new.author_id = old.author_id or (
          select from_id = old.author_id and to_id = new.author_id from history
          where proposal_id = new.id and action = 'handed_over' order by id desc limit 1)
        """,
    ),
    db_rules.on_update("history_never_changes", "history", "false"),
    db_rules.on_delete("history_is_kept", "history", "false"),
    // This is what only_supervisors_restore_files checks. The approval has to be made in the same
    // transaction, which a step from db_rules can't ask, or an old one would do a second time. A
    // proposal that closes the file again needn't change its status, so this asks its changes.
    db.step(
      "restored_files_can_close_again",
      """
        create or replace function check_file_can_come_back() returns trigger language plpgsql as $$
        begin
          if new.merged_into is not null or new.close_reason = 'opened_in_error' or not exists (
            select from reliance
              join proposal on proposal.id = proposal_id
              join account on account.id = decided_by
            where file_number = new.number and field = 'status'
              and state = 'approved' and proposal.xmin = pg_current_xact_id()::xid
              and account.role = 'supervisor'
              and changes @> any (array[
                jsonb_build_array(jsonb_build_object('type', 'reopen', 'file', new.number)),
                jsonb_build_array(jsonb_build_object('type', 'unmerge', 'duplicate', new.number))])
          ) then
            raise check_violation using constraint = tg_name;
          end if;
          return null;
        end $$
        """,
    ),
    // This checks a write, and not every row, since such an approval may already have been given.
    db_rules.on_update(
      "no_writer_ever_approves",
      "proposal",
      """
        new.state <> 'approved' or not exists (
          select from history
          where proposal_id = new.id and action in ('proposed', 'resubmitted') and actor = new.decided_by)
        """,
    ),
    // Whoever proposed a proposal or ever resubmitted it (see src/history).
    db.step(
      "create_proposal_writer",
      """
        create view proposal_writer as
          select proposal_id, actor as account_id from history where action in ('proposed', 'resubmitted')
          union all
          select id, coalesce(writer_id, author_id) from proposal
        """,
    ),
  ]
}
