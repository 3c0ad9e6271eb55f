tag,former_tags,sex,born,sire,dam,paddock,status
W25-024,,ram,2025,Glenlea 417,,Ram Paddock,active
W25-023,,wether,2025,Y21-017,K24-019,,sold
W25-022,,ewe,2025,R22-008,K24-007,Home Paddock,active
W25-021,,wether,2025,R22-008,K24-007,,sold
W25-020,,wether,2025,Y21-017,K24-016,,sold
W25-019,,ewe,2025,R22-008,B23-001,Home Paddock,active
W25-018,,ewe,2025,B23-021,B23-019,,sold
W25-017,,ewe,2025,K24-005,B23-023,Home Paddock,active
W25-016,,wether,2025,K24-005,B23-023,,sold
W25-015,,ewe,2025,Y21-010,B23-013,Home Paddock,active
W25-014,,ewe,2025,Y21-010,B23-013,Home Paddock,active
W25-013,,ewe,2025,R22-027,R22-014,Home Paddock,active
W25-012,,wether,2025,,R22-014,,sold
W25-011,,wether,2025,K24-011,R22-022,,sold
W25-010,,ewe,2025,K24-011,R22-022,,sold
W25-009,,ewe,2025,K24-011,R22-012,,sold
W25-008,,ram,2025,K24-011,R22-024,Ram Paddock,active
W25-007,,wether,2025,B23-017,R22-011,,sold
W25-006,,wether,2025,Y21-010,R22-002,,sold
W25-005,,ram,2025,Y21-010,R22-002,,sold
W25-004,,wether,2025,K24-005,Y21-024,,sold
W25-003,,ewe,2025,R22-008,Y21-003,,sold
W25-002,,ewe,2025,Y21-010,Y21-002,,sold
W25-001,,ewe,2025,Y21-010,Y21-002,,sold
K24-024,,ewe,2024,B23-017,B23-019,,sold
K24-023,,ewe,2024,B23-017,B23-019,,sold
K24-022,,ewe,2024,P20-015,B23-018,,sold
K24-021,,wether,2024,,B23-018,,sold
K24-020,,ewe,2024,R22-008,B23-023,,sold
K24-019,,ewe,2024,R22-008,B23-023,River Flat,active
K24-018,,ewe,2024,Y21-010,B23-006,,sold
K24-017,,wether,2024,Y21-010,B23-006,,sold
K24-016,,ewe,2024,B23-017,B23-013,Top Block,active
K24-015,,ewe,2024,Y21-010,R22-014,,sold
K24-014,,wether,2024,R22-008,R22-022,,sold
K24-013,,ewe,2024,R22-008,R22-012,,sold
K24-012,,ewe,2024,R22-008,R22-012,River Flat,active
K24-011,,ram,2024,R22-027,R22-024,Ram Paddock,active
K24-010,,wether,2024,B23-021,R22-011,,sold
K24-009,,wether,2024,B23-021,R22-011,,sold
K24-008,,wether,2024,B23-017,R22-002,,sold
K24-007,,ewe,2024,P20-015,Y21-003,Top Block,active
K24-006,,ewe,2024,P20-015,Y21-003,River Flat,active
K24-005,,ram,2024,B23-017,Y21-022,Ram Paddock,active
K24-004,,ewe,2024,R22-008,Y21-021,,sold
K24-003,,wether,2024,R22-008,P20-019,,sold
K24-002,,ewe,2024,P20-015,P20-006,,sold
K24-001,,ewe,2024,R22-027,P20-009,River Flat,active
B23-024,,ewe,2023,Y21-010,R22-014,,sold
B23-023,,ewe,2023,Y21-010,R22-014,Top Block,active
B23-022,,wether,2023,R22-008,R22-022,,sold
B23-021,,ram,2023,R22-008,R22-022,Ram Paddock,active
B23-020,,wether,2023,,R22-012,,sold
N103,B23-019,ewe,2023,P20-002,R22-024,River Flat,active
B23-018,,ewe,2023,R22-027,R22-011,Top Block,active
B23-017,,ram,2023,P20-015,R22-002,Ram Paddock,active
B23-016,,wether,2023,G19-010,Y21-003,,sold
B23-015,,wether,2023,G19-010,Y21-022,,sold
B23-014,,wether,2023,Y21-017,Y21-021,,sold
B23-013,,ewe,2023,R22-008,Y21-015,Top Block,active
B23-012,,wether,2023,P20-015,P20-019,,sold
B23-011,,wether,2023,P20-015,P20-019,,sold
B23-010,,ewe,2023,Y21-010,P20-011,,sold
B23-009,,ewe,2023,R22-027,P20-006,,sold
B23-008,,wether,2023,G19-010,P20-017,,sold
B23-007,,ewe,2023,P20-015,P20-014,,sold
B23-006,,ewe,2023,R22-008,G19-024,River Flat,active
B23-005,,wether,2023,Y21-017,G19-003,,sold
B23-004,,wether,2023,G19-010,G19-012,,sold
B23-003,,ewe,2023,G19-010,G19-012,,sold
B23-002,,ewe,2023,R22-008,G19-026,,sold
N101,B23-001,ewe,2023,R22-008,G19-026,Top Block,active
R22-027,,ram,2022,Glenlea 417,,Ram Paddock,unavailable
R22-026,,wether,2022,,Y21-024,,sold
R22-025,,ewe,2022,P20-015,Y21-021,,sold
R22-024,,ewe,2022,G19-032,Y21-015,River Flat,active
R22-023,,ewe,2022,P20-015,Y21-002,,sold
R22-022,,ewe,2022,W17-031,P20-019,River Flat,active
R22-021,,ewe,2022,W17-031,P20-019,,sold
R22-020,,wether,2022,W17-031,P20-011,,sold
R22-019,,ewe,2022,W17-031,P20-011,,sold
R22-018,,wether,2022,Y21-017,P20-006,,sold
R22-017,,wether,2022,Y21-017,P20-017,,sold
R22-016,,wether,2022,P20-015,P20-009,,sold
R22-015,,wether,2022,P20-015,P20-009,,sold
R22-014,,ewe,2022,Y21-010,P20-014,Top Block,active
R22-013,,wether,2022,P20-002,G19-024,,sold
R22-012,,ewe,2022,Y21-017,G19-008,River Flat,active
N102,R22-011,ewe,2022,Y21-017,G19-008,Top Block,active
R22-010,,ewe,2022,G19-032,G19-007,,sold
R22-009,,wether,2022,Y21-017,G19-003,,sold
N104,R22-008,ram,2022,Y21-010,G19-012,Ram Paddock,active
R22-007,,ewe,2022,P20-002,G19-026,,sold
R22-006,,ewe,2022,P20-002,G19-026,,sold
R22-005,,wether,2022,Y21-010,W17-024,,sold
R22-004,,ram,2022,G19-032,W17-023,,sold
R22-003,,ewe,2022,P20-002,W17-022,,sold
R22-002,,ewe,2022,W17-031,W17-020,Top Block,active
R22-001,,wether,2022,Y21-017,W17-019,,sold
Y21-025,,wether,2021,,P20-019,,sold
Y21-024,,ewe,2021,W17-029,P20-019,,culled
Y21-023,,ewe,2021,W17-030,P20-011,,sold
Y21-022,,ewe,2021,W17-030,P20-011,,dead
Y21-021,,ewe,2021,G19-010,P20-006,,culled
Y21-020,,ewe,2021,W17-030,P20-017,,sold
Y21-019,,ewe,2021,W17-030,P20-017,,sold
Y21-018,,wether,2021,W17-032,P20-009,,sold
Y21-017,,ram,2021,G19-010,P20-014,,sold
Y21-016,,wether,2021,G19-010,P20-014,,sold
Y21-015,,ewe,2021,G19-010,G19-008,,culled
Y21-014,,wether,2021,G19-010,G19-008,,sold
Y21-013,,ewe,2021,G19-010,G19-012,,sold
Y21-012,,ewe,2021,G19-010,G19-012,,sold
Y21-011,,wether,2021,G19-010,G19-026,,sold
Y21-010,,ram,2021,G19-010,G19-026,,sold
Y21-009,,ewe,2021,P20-002,W17-024,,sold
Y21-008,,ewe,2021,W17-030,W17-023,,sold
Y21-007,,ewe,2021,W17-030,W17-023,,sold
Y21-006,,ewe,2021,P20-002,W17-020,,sold
Y21-005,,ewe,2021,P20-002,W17-018,,sold
Y21-004,,ewe,2021,P20-002,W17-018,,sold
Y21-003,,ewe,2021,W17-030,W17-016,,dead
Y21-002,,ewe,2021,G19-010,W17-015,,culled
Y21-001,,wether,2021,G19-010,W17-013,,sold
P20-020,,wether,2020,W17-027,G19-024,,sold
P20-019,,ewe,2020,W17-031,G19-003,,culled
P20-018,,ewe,2020,G19-032,G19-012,,sold
P20-017,,ewe,2020,,G19-026,,culled
P20-016,,wether,2020,W17-031,W17-023,,sold
P20-015,,ram,2020,W17-031,W17-023,,sold
P20-014,,ewe,2020,W17-028,W17-022,,dead
P20-013,,wether,2020,W17-029,W17-021,,sold
P20-012,,wether,2020,W17-027,W17-020,,sold
P20-011,,ewe,2020,G19-010,W17-019,,culled
P20-010,,ewe,2020,W17-030,W17-018,,sold
P20-009,,ewe,2020,W17-030,W17-018,,culled
P20-008,,wether,2020,W17-028,W17-017,,sold
P20-007,,wether,2020,W17-031,W17-015,,sold
P20-006,,ewe,2020,W17-029,W17-014,,culled
P20-005,,wether,2020,W17-032,W17-012,,sold
P20-004,,wether,2020,W17-032,W17-011,,sold
P20-003,,wether,2020,W17-032,W17-010,,sold
P20-002,,ram,2020,,W17-008,,sold
P20-001,,wether,2020,W17-027,W17-007,,sold
G19-032,,ram,2019,Glenlea 417,,,sold
G19-031,,ram,2019,W17-028,W17-024,,sold
G19-030,,wether,2019,W17-026,W17-023,,sold
G19-029,,wether,2019,W17-031,W17-022,,sold
G19-028,,wether,2019,W17-031,W17-022,,sold
G19-027,,wether,2019,W17-030,W17-021,,sold
G19-026,,ewe,2019,W17-029,W17-020,,dead
G19-025,,wether,2019,W17-025,W17-019,,sold
G19-024,,ewe,2019,W17-025,W17-018,,dead
G19-023,,wether,2019,W17-025,W17-017,,sold
G19-022,,wether,2019,W17-025,W17-017,,sold
G19-021,,ewe,2019,W17-029,W17-016,,sold
G19-020,,wether,2019,W17-029,W17-016,,sold
G19-019,,ewe,2019,W17-026,W17-014,,sold
G19-018,,wether,2019,W17-026,W17-014,,sold
G19-017,,wether,2019,W17-026,W17-013,,sold
G19-016,,wether,2019,W17-029,W17-012,,sold
G19-015,,wether,2019,W17-029,W17-010,,sold
G19-014,,wether,2019,W17-029,W17-010,,sold
G19-013,,wether,2019,W17-027,W17-009,,sold
G19-012,,ewe,2019,W17-027,W17-009,,culled
G19-011,,wether,2019,W17-032,W17-008,,sold
G19-010,,ram,2019,W17-029,W17-007,,sold
G19-009,,wether,2019,W17-029,W17-007,,sold
G19-008,,ewe,2019,W17-025,W17-006,,dead
G19-007,,ewe,2019,W17-027,W17-005,,culled
G19-006,,ewe,2019,W17-027,W17-005,,sold
G19-005,,ewe,2019,W17-032,W17-004,,sold
G19-004,,wether,2019,W17-032,W17-004,,sold
G19-003,,ewe,2019,W17-025,W17-003,,culled
G19-002,,wether,2019,W17-025,W17-003,,sold
G19-001,,wether,2019,W17-028,W17-001,,sold
W17-032,,ram,2017,,,,sold
W17-031,,ram,2017,,,,sold
W17-030,,ram,2017,,,,sold
W17-029,,ram,2017,,,,sold
W17-028,,ram,2017,,,,sold
W17-027,,ram,2017,,,,sold
W17-026,,ram,2017,,,,sold
W17-025,,ram,2017,,,,sold
W17-024,,ewe,2017,,,,culled
W17-023,,ewe,2017,,,,culled
W17-022,,ewe,2017,,,,dead
W17-021,,ewe,2017,,,,dead
W17-020,,ewe,2017,,,,dead
W17-019,,ewe,2017,,,,culled
W17-018,,ewe,2017,,,,culled
W17-017,,ewe,2017,,,,culled
W17-016,,ewe,2017,,,,dead
W17-015,,ewe,2017,,,,culled
W17-014,,ewe,2017,,,,dead
W17-013,,ewe,2017,,,,culled
W17-012,,ewe,2017,,,,dead
W17-011,,ewe,2017,,,,culled
W17-010,,ewe,2017,,,,culled
W17-009,,ewe,2017,,,,dead
W17-008,,ewe,2017,,,,culled
W17-007,,ewe,2017,,,,culled
W17-006,,ewe,2017,,,,culled
W17-005,,ewe,2017,,,,culled
W17-004,,ewe,2017,,,,culled
W17-003,,ewe,2017,,,,dead
W17-002,,ewe,2017,,,,culled
W17-001,,ewe,2017,,,,dead
