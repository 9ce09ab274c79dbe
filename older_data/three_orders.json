{
 "record": {
  "place": {
   "address": "5 Elm St",
   "neighborhood": "Hill"
  },
  "pipe": {
   "street": "unknown",
   "private": "lead_free"
  },
  "standing": "half_done",
  "evidence": [
   {
    "line_id": "06649b61df2390d98b7ddf0e2e7c1bb1",
    "contractor": "Acme",
    "work": {
     "half": "private",
     "material": "copper",
     "is_replaced": false,
     "day": "2026-12-09"
    }
   }
  ],
  "lines": [
   {
    "version": {
     "id": "06649b61df2390d98b7ddf0e2e7c1bb1",
     "status": "accepted",
     "steps": 2,
     "fields": {
      "home_id": "06649b61ded188bfa83ea87dfdfeb299",
      "half": "private",
      "material": "copper",
      "is_replaced": false,
      "day": "2026-12-09",
      "note": ""
     }
    },
    "home_id": "06649b61ded188bfa83ea87dfdfeb299",
    "address": "5 Elm St",
    "contractor_id": "06649b61de0a50bc69aab08636d24063",
    "contractor": "Acme",
    "last_step": {
     "status": "accepted",
     "by": "Admin",
     "at": "2027-01-09T04:19:44.999Z",
     "reason": ""
    },
    "concerns": [],
    "allowed": [
     "send_back"
    ]
   }
  ],
  "events": [
   {
    "contractor": "Acme",
    "work": {
     "half": "private",
     "material": "copper",
     "is_replaced": false,
     "day": "2026-12-09"
    },
    "step": {
     "status": "accepted",
     "by": "Admin",
     "at": "2027-01-09T04:19:44.999Z",
     "reason": ""
    }
   },
   {
    "contractor": "Acme",
    "work": {
     "half": "private",
     "material": "copper",
     "is_replaced": false,
     "day": "2026-12-09"
    },
    "step": {
     "status": "waiting",
     "by": "ann",
     "at": "2027-01-09T04:19:44.991Z",
     "reason": ""
    }
   }
  ],
  "orders": [
   {
    "id": "06649b61df17d8d54041e2564551ea26",
    "home_id": "06649b61ded188bfa83ea87dfdfeb299",
    "address": "5 Elm St",
    "neighborhood": "Hill",
    "half": "private",
    "job": "inspect",
    "due": "2999-03-10",
    "is_overdue": false,
    "contractor_id": "06649b61de0a50bc69aab08636d24063",
    "contractor": "Acme",
    "made_by": "Admin",
    "made_at": "2027-01-09T04:19:44.983Z",
    "reopenings": [],
    "ending": {
     "done": "2027-01-09T04:19:44.999Z"
    }
   },
   {
    "id": "06649b61defc808d94b8951d3f9888e5",
    "home_id": "06649b61ded188bfa83ea87dfdfeb299",
    "address": "5 Elm St",
    "neighborhood": "Hill",
    "half": "private",
    "job": "inspect",
    "due": "2999-03-10",
    "is_overdue": false,
    "contractor_id": "06649b61de5c58cc2b37a89a92f5610c",
    "contractor": "Brook",
    "made_by": "Admin",
    "made_at": "2027-01-09T04:19:44.976Z",
    "reopenings": [],
    "ending": {
     "cancelled": [
      "Admin",
      "2027-01-09T04:19:44.981Z",
      "Brook is busy"
     ]
    }
   },
   {
    "id": "06649b61dee128666102390c3eb8c7b0",
    "home_id": "06649b61ded188bfa83ea87dfdfeb299",
    "address": "5 Elm St",
    "neighborhood": "Hill",
    "half": "street",
    "job": "inspect",
    "due": "2999-03-10",
    "is_overdue": false,
    "contractor_id": "06649b61de0a50bc69aab08636d24063",
    "contractor": "Acme",
    "made_by": "Admin",
    "made_at": "2027-01-09T04:19:44.969Z",
    "reopenings": [
     {
      "cancelled_by": "Admin",
      "cancelled_at": "2027-01-09T04:19:44.973Z",
      "reason": "Owner away",
      "by": "Admin",
      "at": "2027-01-09T04:19:44.974Z"
     }
    ]
   }
  ]
 },
 "work left": {
  "page": {
   "rows": [
    {
     "pick": {
      "home_id": "06649b61ded188bfa83ea87dfdfeb299",
      "address": "5 Elm St",
      "half": "street",
      "condition": "unknown"
     },
     "neighborhood": "Hill",
     "group": "unknown",
     "has_waiting_line": false,
     "has_returned_line": false,
     "order": {
      "id": "06649b61dee128666102390c3eb8c7b0",
      "home_id": "06649b61ded188bfa83ea87dfdfeb299",
      "address": "5 Elm St",
      "neighborhood": "Hill",
      "half": "street",
      "job": "inspect",
      "due": "2999-03-10",
      "is_overdue": false,
      "contractor_id": "06649b61de0a50bc69aab08636d24063",
      "contractor": "Acme",
      "made_by": "Admin",
      "made_at": "2027-01-09T04:19:44.969Z",
      "reopenings": [
       {
        "cancelled_by": "Admin",
        "cancelled_at": "2027-01-09T04:19:44.973Z",
        "reason": "Owner away",
        "by": "Admin",
        "at": "2027-01-09T04:19:44.974Z"
       }
      ]
     }
    }
   ],
   "total": 1,
   "query": {
    "search": "",
    "filter": "",
    "sort": "",
    "page": 1,
    "page_size": 25
   }
  },
  "unordered": 0,
  "next_batch": []
 },
 "Acme's orders": {
  "rows": [
   {
    "order": {
     "id": "06649b61dee128666102390c3eb8c7b0",
     "home_id": "06649b61ded188bfa83ea87dfdfeb299",
     "address": "5 Elm St",
     "neighborhood": "Hill",
     "half": "street",
     "job": "inspect",
     "due": "2999-03-10",
     "is_overdue": false,
     "contractor_id": "06649b61de0a50bc69aab08636d24063",
     "contractor": "Acme",
     "made_by": "Admin",
     "made_at": "2027-01-09T04:19:44.969Z",
     "reopenings": [
      {
       "cancelled_by": "Admin",
       "cancelled_at": "2027-01-09T04:19:44.973Z",
       "reason": "Owner away",
       "by": "Admin",
       "at": "2027-01-09T04:19:44.974Z"
      }
     ]
    },
    "our_lines": []
   },
   {
    "order": {
     "id": "06649b61df17d8d54041e2564551ea26",
     "home_id": "06649b61ded188bfa83ea87dfdfeb299",
     "address": "5 Elm St",
     "neighborhood": "Hill",
     "half": "private",
     "job": "inspect",
     "due": "2999-03-10",
     "is_overdue": false,
     "contractor_id": "06649b61de0a50bc69aab08636d24063",
     "contractor": "Acme",
     "made_by": "Admin",
     "made_at": "2027-01-09T04:19:44.983Z",
     "reopenings": [],
     "ending": {
      "done": "2027-01-09T04:19:44.999Z"
     }
    },
    "our_lines": []
   }
  ],
  "total": 2,
  "query": {
   "search": "",
   "filter": "",
   "sort": "",
   "page": 1,
   "page_size": 25
  }
 },
 "Brook's orders": {
  "rows": [
   {
    "order": {
     "id": "06649b61defc808d94b8951d3f9888e5",
     "home_id": "06649b61ded188bfa83ea87dfdfeb299",
     "address": "5 Elm St",
     "neighborhood": "Hill",
     "half": "private",
     "job": "inspect",
     "due": "2999-03-10",
     "is_overdue": false,
     "contractor_id": "06649b61de5c58cc2b37a89a92f5610c",
     "contractor": "Brook",
     "made_by": "Admin",
     "made_at": "2027-01-09T04:19:44.976Z",
     "reopenings": [],
     "ending": {
      "cancelled": [
       "Admin",
       "2027-01-09T04:19:44.981Z",
       "Brook is busy"
      ]
     }
    },
    "our_lines": []
   }
  ],
  "total": 1,
  "query": {
   "search": "",
   "filter": "",
   "sort": "",
   "page": 1,
   "page_size": 25
  }
 }
}
