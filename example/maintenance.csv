time,nozzle,action,note
2025-03-11 16:00,6,inspected,no wear
2025-03-12 17:15,4,replaced,cracked tip
