// The tables.
import server/api_keys_sql
import server/db
import server/db_group
import server/idempotency_sql
import server/jobs_sql
import server/members_sql
import server/session_sql

pub type Migrations {}

// At startup the server runs any of these that it hasn't run before. To change a table, add a step
// at the end, and never edit one that has run.
pub Migrations is db.Schema {
  steps = [
    db.app_id("d80ad1e0dad84502"),
    members_sql.create_table,
    session_sql.create_table,
    idempotency_sql.create_table,
    db.step(
      "create_host",
      "create table host (id bigserial primary key, name text not null unique)",
    ),
    api_keys_sql.create_table,
    db_group.create_table,
    db.step(
      "create_topology",
      """
        create table hub (
          host_id bigint not null references host,
          name text not null,
          ports bigint,
          is_root boolean not null,
          generation bigint not null,
          first_sequence bigint,
          primary key (host_id, name));
        create table port_report (
          host_id bigint not null references host,
          id text not null,
          hub text not null,
          port bigint not null,
          sequence bigint not null,
          device text,
          primary key (host_id, id));
        create table sighting (
          host_id bigint not null references host,
          device text not null,
          hub text not null,
          port bigint not null,
          sequence bigint not null,
          is_cut_off boolean not null,
          primary key (host_id, device))
        """,
    ),
    // A retired host's name is free for the machine that replaces it.
    db.step(
      "retire_hosts",
      """
        alter table host add column retired_at timestamptz, drop constraint host_name_key;
        create unique index host_name_in_use on host (name) where retired_at is null
        """,
    ),
    db.step(
      "create_tree_change",
      """
        create table tree_change (
          id bigserial,
          host_id bigint not null references host,
          at timestamptz not null default now(),
          kind text not null,
          device text not null,
          hub text,
          port bigint,
          generation bigint,
          primary key (host_id, id));
        create index tree_change_by_device on tree_change (host_id, device, id)
        """,
    ),
    jobs_sql.create_calls_table,
    db.step(
      "create_alert",
      """
        create table storm (
          host_id bigint primary key references host,
          began_at timestamptz not null,
          settles_at timestamptz not null);
        create index storm_by_time on storm (settles_at, host_id);
        create table absence (
          host_id bigint not null references host,
          device text not null,
          hub text,
          port bigint,
          left_with_hub boolean not null,
          left_at timestamptz not null default now(),
          primary key (host_id, device));
        create table alert (
          id bigserial primary key,
          host_id bigint not null references host,
          device text not null,
          hub text,
          port bigint,
          missing_since timestamptz not null,
          raised_at timestamptz not null default now())
        """,
    ),
    db.step(
      "close_alerts",
      """
        alter table alert
          add column returned_at timestamptz,
          add column acknowledged_at timestamptz,
          add column acknowledged_by text;
        create unique index alert_still_missing on alert (host_id, device) where returned_at is null;
        create index alert_open on alert (id) where returned_at is null and acknowledged_at is null;
        create index alert_by_host on alert (host_id, id)
        """,
    ),
    // A build that doesn't know this table only goes back to forgetting what a reset took.
    db.step(
      "create_loss",
      """
        create table loss (
          host_id bigint not null references host,
          device text not null,
          hub text not null,
          sequence bigint not null,
          primary key (host_id, device))
        """,
    ).ignorable(),
    // A host with no storms keeps all of its absences, and an upload only needs the latest.
    db.step(
      "index_absence_by_time",
      """
        create index concurrently if not exists absence_by_time
        on absence (host_id, left_with_hub, left_at)
        """,
    ),
    // This is when a storm began to count an absence. A build that doesn't know it only goes back
    // to waiting until the storm settles.
    db.step("add_absence_due_since", "alter table absence add column due_since timestamptz")
      .ignorable(),
    // This is the id of the cause whose repair closed an alert, unless it's closed for good.
    db.step("add_alert_set_aside_under", "alter table alert add column set_aside_under bigint"),
    db.step(
      "index_alerts_set_aside",
      """
        create index concurrently if not exists alert_set_aside on alert (host_id)
        where returned_at is null and set_aside_under is not null
        """,
    ),
    // Each hub starts with the resets that are above it now. A build that doesn't know this table
    // only goes back to forgetting them when the hub moves.
    db.step(
      "create_cutoff",
      """
        create table cutoff (
          host_id bigint not null references host,
          hub text not null,
          reset_hub text,
          sequence bigint not null,
          primary key (host_id, hub));
        with recursive below (host_id, hub, above, own) as (
          select host_id, name, null::bigint, case when generation > 0 then first_sequence end
          from hub where is_root
          union all
          select hub.host_id, name, greatest(above, own),
            case when generation > 0 then first_sequence end
          from below
            join sighting on sighting.host_id = below.host_id and sighting.hub = below.hub
            join hub on hub.host_id = below.host_id and name = device and not is_root)
        insert into cutoff select host_id, hub, null, above from below where above is not null
        """,
    ).ignorable(),
    // A doubt is a device whose alert closed only because a hub above it returned. If it leaves,
    // its absence has an `alert_at`, and its host's `next_alert` is no later.
    db.step(
      "create_doubt",
      """
        create table doubt (
          host_id bigint not null references host,
          device text not null,
          hub_attached_at bigint not null,
          primary key (host_id, device));
        create table next_alert (host_id bigint primary key references host, at timestamptz not null);
        create index next_alert_by_time on next_alert (at, host_id);
        alter table absence add column alert_at timestamptz
        """,
    ),
    db.step(
      "index_absence_by_alert_time",
      """
        create index concurrently if not exists absence_by_alert_time on absence (host_id, alert_at)
        where alert_at is not null
        """,
    ),
    // This is when the hub that a device left along with first returned without it.
    db.step(
      "add_absence_hub_back_at",
      """
        alter table absence
          add column hub_back_at timestamptz,
          add column is_hub boolean not null default false
        """,
    ),
    // The history has a hub's return unless it was cleared, and then a port still reports that hub.
    db.step(
      "fill_absence_hub_back_at",
      """
        update absence set is_hub = true
        from hub where hub.host_id = absence.host_id and name = device;
        update absence set hub_back_at = back.at
        from (
          select host_id, device, max(at) as at from tree_change where kind = 'attached' group by 1, 2
        ) back
        where left_with_hub and back.host_id = absence.host_id and back.device = hub and at > left_at;
        update absence set hub_back_at = left_at
        where left_with_hub and hub_back_at is null and (host_id, hub) in (
          select host_id, device from port_report except select host_id, device from absence)
        """,
    ),
    db.step(
      "index_absent_hubs",
      """
        create index concurrently if not exists absent_hub on absence (host_id, left_at) where is_hub
        """,
    ),
    // This is when a hub that left at about the same time last returned.
    db.step(
      "add_absence_cut_ended_at",
      """
        alter table absence
          add column cut_ended_at timestamptz,
          add column is_closed boolean not null default false
        """,
    ),
    // Older builds deleted a hub's absence when a storm raised its alert, or passed over it.
    db.step(
      "restore_absent_hubs",
      """
        insert into absence (host_id, device, hub, port, left_with_hub, left_at, is_hub, is_closed)
        select host_id, device, hub, port, false, at, true,
          (host_id, device) in (select host_id, device from alert where returned_at is null)
        from (
          select distinct on (host_id, device) * from tree_change
          where kind <> 'reset' and (host_id, device) in (select host_id, name from hub)
          order by host_id, device, id desc
        ) latest
        where kind = 'detached'
        on conflict do nothing
        """,
    ),
  ]
}
