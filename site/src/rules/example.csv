file,author,lines,employer
storage/btree.c,Mira Okafor <mira@larkspur.example>,2840
storage/btree.c,Tomas Lindqvist <tomas@lindqvist.example>,910
storage/pager.c,Mira Okafor <mira@larkspur.example>,1620
storage/pager.c,Wen Zhao <wen@larkspur.example>,380
storage/wal.c,Tomas Lindqvist <tomas@lindqvist.example>,1450
storage/wal.c,mira <mira@laptop.example>,260
storage/vacuum.c,Wen Zhao <wen@larkspur.example>,720
storage/checksum.c,Tomas Lindqvist <tomas@lindqvist.example>,340
planner/joins.c,Priya Raman <priya@northgate.example>,1780,Northgate Systems
planner/joins.c,Wen Zhao <wen@larkspur.example>,420
planner/costs.c,Priya Raman <priya@northgate.example>,960,Northgate Systems
planner/stats.c,Wen Zhao <wen@larkspur.example>,840
planner/stats.c,Amara Diallo <amara@diallo.example>,310
planner/explain.c,Mira Okafor <mira@larkspur.example>,650
replication/raft.c,Wen Zhao <wen@larkspur.example>,1240
replication/raft.c,Viktor Hale <viktor@hale.example>,860
replication/snapshot.c,Viktor Hale <viktor@hale.example>,410
replication/snapshot.c,Sofia Marchetti <sofia@halcyon.example>,520,Halcyon Bank
replication/stream.c,Sofia Marchetti <sofia@halcyon.example>,980,Halcyon Bank
replication/leases.c,Mira Okafor <mira@larkspur.example>,470
parser/grammar.y,Mira Okafor <mira@larkspur.example>,1530
parser/grammar.y,Jonas Weber <jonas@weber.example>,440
parser/lexer.c,Jonas Weber <jonas@weber.example>,810
parser/ast.c,Wen Zhao <wen@larkspur.example>,590
parser/ast.c,Viktor Hale <viktor@hale.example>,75
drivers/python.py,Amara Diallo <amara@diallo.example>,1120
drivers/python.py,adiallo <amara@diallo.example>,140
drivers/jdbc.java,Kenji Mori <kenji@orbital.example>,690,Orbital Freight
drivers/jdbc.java,Jonas Weber <jonas@weber.example>,230
drivers/client.go,Lucía Ferrer <lucia@ferrer.example>,760
drivers/odbc.c,Dale Whitcomb <dale@defunct.example>,480
backup/dump.c,Noor Haddad <noor@haddad.example>,930
backup/restore.c,Noor Haddad <noor@haddad.example>,520
backup/restore.c,Noor Haddad <nhaddad@univ.example>,280
backup/verify.c,Wen Zhao <wen@larkspur.example>,350
backup/verify.c,Elliot Shaw <elliot@shaw.example>,90
shell/repl.c,Jonas Weber <jonas@weber.example>,1040
shell/repl.c,Viktor Hale <viktor@hale.example>,18
shell/format.c,Priya Raman <priya@northgate.example>,460
shell/history.c,Jonas Weber <jonas@weber.example>,310
shell/history.c,zx81 <zx81@bounce.example>,12
