"""Helpers for scripts that fill the register with its largest records."""
import os
import subprocess


def long(text):
    """The longest name, which differs from others only at its end."""
    return "".join(chr(0x20000 + ord(char)) for char in str(text).rjust(100))


def copy_deleted_wire(wire, cables, count=1):
    """Gives each cable this many copies, on no real pins. That's far quicker than the routes."""
    statement = f"""
        insert into deleted_wire (id, cable_id, a_pin_id, b_pin_id, a_board_id, b_board_id, wire)
        select n, copy.cable_id, -n, -n, a_board_id, b_board_id,
          wire || jsonb_build_object('id', n, 'cable_id', copy.cable_id, 'cable', copy.name)
        from deleted_wire, (
          select nextval('wire_id_seq') as n, id as cable_id, name
          from cable, generate_series(1, {count}) where id = any(array{cables})) as copy
        where id = {wire}"""
    subprocess.run(["psql", "-q", "-c", statement, os.environ["DATABASE_URL"]], check=True)
