drive,spin-up,servo,quick-scan,full-scan,hot-write,hot-read,cold-seek,vibration
D001,pass,pass,fail,fail,pass,pass,pass,pass
D002,pass,pass,pass,pass,pass,pass,pass,fail
D003,pass,pass,pass,pass,pass,pass,pass,pass
D004,pass,pass,fail,fail,pass,pass,pass,pass
D005,pass,pass,pass,pass,pass,pass,pass,pass
D006,pass,pass,pass,pass,pass,pass,pass,pass
D007,pass,pass,pass,pass,pass,pass,pass,pass
D008,pass,pass,pass,pass,pass,pass,pass,pass
D009,pass,fail,fail,fail,pass,pass,fail,pass
D010,pass,pass,pass,pass,pass,fail,pass,pass
D011,pass,pass,fail,fail,pass,pass,pass,pass
D012,pass,pass,fail,fail,pass,pass,pass,pass
D013,pass,pass,pass,pass,pass,pass,fail,fail
D014,pass,pass,pass,pass,pass,pass,pass,pass
D015,pass,pass,pass,pass,pass,pass,fail,fail
D016,pass,pass,pass,pass,pass,pass,pass,pass
D017,pass,pass,pass,pass,pass,pass,pass,pass
D018,pass,pass,pass,pass,pass,pass,pass,pass
D019,pass,pass,pass,pass,pass,pass,pass,pass
D020,pass,pass,pass,pass,pass,pass,pass,pass
D021,pass,pass,pass,pass,pass,pass,pass,pass
D022,pass,fail,fail,fail,pass,pass,fail,pass
D023,pass,pass,pass,pass,pass,pass,pass,pass
D024,pass,pass,pass,pass,pass,pass,pass,pass
D025,pass,pass,pass,pass,pass,pass,pass,pass
D026,pass,pass,pass,pass,pass,pass,pass,pass
D027,pass,pass,pass,pass,pass,pass,pass,pass
D028,pass,pass,fail,fail,pass,pass,pass,pass
D029,pass,pass,pass,fail,pass,pass,pass,pass
D030,pass,pass,pass,pass,pass,pass,pass,pass
D031,pass,pass,pass,pass,pass,pass,pass,pass
D032,pass,pass,pass,pass,pass,pass,pass,pass
D033,pass,pass,fail,fail,pass,pass,pass,pass
D034,pass,pass,fail,fail,pass,pass,pass,pass
D035,pass,pass,pass,pass,pass,pass,pass,pass
D036,pass,pass,pass,pass,pass,pass,pass,pass
D037,pass,pass,pass,pass,fail,fail,pass,pass
D038,pass,pass,pass,pass,pass,pass,pass,pass
D039,pass,pass,pass,pass,pass,pass,pass,pass
D040,pass,pass,pass,pass,pass,pass,pass,pass
